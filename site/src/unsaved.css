/* Back may return to a screen that's scrolled down. */
.unsaved { position: sticky; top: 0; z-index: 50 }
.unsaved .alert { display: flex; align-items: center; border-radius: 0 }
.unsaved p { flex: 1; min-width: 0; overflow-wrap: anywhere }

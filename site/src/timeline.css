.timeline { overflow-x: auto; border: 1px solid var(--border); border-radius: calc(var(--radius) + 2px); isolation: isolate }
.line { display: flex }
.line + .line { border-top: 1px solid var(--border) }
small { color: var(--muted-foreground) }

.room {
  position: sticky;
  left: 0;
  z-index: 1;
  display: grid;
  align-content: center;
  width: clamp(6.75rem, 14vw, 10rem);
  padding: .4rem .75rem;
  border-right: 1px solid var(--border);
  background: var(--background);
  line-height: 1.3;
  overflow-wrap: anywhere;
}

.track { position: relative; display: flex; flex: 1 }
.bookings { min-height: 4.25rem }
.hour { flex: 1 1 0; min-width: 0; padding: .4rem; border-right: 1px solid var(--border); font-size: .75rem }
.hour:last-of-type { border-right-color: transparent }

.booking {
  position: absolute;
  inset-block: .3rem;
  display: grid;
  align-content: center;
  overflow: hidden;
  border: 1px solid var(--background);
  border-radius: var(--radius);
  background: color-mix(in srgb, var(--usual) 18%, var(--background));
  color: var(--foreground);
  font-size: .78rem;
  text-decoration: none;
}

.booking.mine { background: var(--usual); color: var(--on-usual) }
.booking:hover { filter: brightness(.95) }
.booking > * { overflow: hidden; padding-inline: .4rem .1rem; color: inherit; line-height: 1.2; text-overflow: ellipsis }
.booking b { display: -webkit-box; -webkit-box-orient: vertical; -webkit-line-clamp: 2 }
.booking small { font-size: .72rem; white-space: nowrap }
.now { position: absolute; inset-block: -1px 0; width: 2px; background: var(--left-over); pointer-events: none }

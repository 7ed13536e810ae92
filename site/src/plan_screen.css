.planner { display: grid; grid-template-columns: minmax(0, 1fr); gap: 2rem; align-items: start }
.review { gap: 1.25rem }
.outdated { opacity: .5 }
.empty { align-self: stretch; align-content: center; border: 1px dashed var(--border); border-radius: calc(var(--radius) + 4px) }
.empty p { max-width: 26rem }

@media (min-width: 56rem) {
  .planner { grid-template-columns: 22.5rem minmax(0, 1fr) }
}

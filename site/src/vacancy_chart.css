p { max-width: none }
.vacancies { display: grid; gap: .75rem; margin-top: .75rem; padding: 0; list-style: none }
li { display: grid; grid-template-columns: 14rem minmax(0, 1fr) 7rem; gap: .2rem .75rem; align-items: center; margin: 0 }
small { color: var(--muted-foreground) }
.room { overflow-wrap: anywhere }
.count { text-align: end }
.marks { display: flex; gap: 2px }
i { flex: 1; max-width: 2.5rem; height: 1.25rem; border: 1px solid var(--edge, var(--border)); border-radius: 3px; background: var(--fill) }
.taken { background: repeating-linear-gradient(135deg, var(--input) 0 1.5px, var(--muted) 1.5px 5px) }
.taken-dates { grid-column: 2 / -1; margin: 0; padding: 0; border: 0; color: var(--muted-foreground); font-size: .9em }
.taken-dates summary { width: fit-content; padding-block: .25rem; font-weight: inherit }
.taken-dates p { margin: 0 }

@media (max-width: 70rem) {
  li { grid-template-columns: minmax(0, 1fr) auto }
  .marks { grid-area: 2 / 1 / 3 / 3 }
  .taken-dates { grid-column: 1 / -1 }
}

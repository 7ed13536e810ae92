input[type=date] { width: auto }
.week { display: flex; gap: .25rem; align-items: center }

.day {
  display: grid;
  flex: 1;
  padding: .35rem 0;
  border-radius: var(--radius);
  color: inherit;
  font-size: 1.05rem;
  font-weight: 650;
  line-height: 1.25;
  text-align: center;
  text-decoration: none;
}

.day small { color: inherit; font-size: .75rem; font-weight: 450 }
.day:hover { background: var(--muted) }
.day.today { box-shadow: inset 0 0 0 1px var(--primary) }
.day[aria-current] { background: var(--primary); color: var(--primary-foreground) }
.when { flex: none; width: 9.75rem }
.agenda div { flex: 1 1 10rem; overflow-wrap: anywhere }

.pair { display: grid; grid-template-columns: repeat(2, minmax(0, 1fr)); gap: .75rem }
form > button { width: 100% }
.weekdays { display: flex; gap: .25rem }

.weekdays label {
  position: relative;
  display: block;
  flex: 1;
  padding: .45rem 0;
  border: 1px solid var(--border);
  border-radius: var(--radius);
  font-size: .8rem;
  text-align: center;
}

.weekdays input { position: absolute; inset: 0; width: 100%; height: 100%; margin: 0; opacity: 0; cursor: pointer }
.weekdays label:hover { background: var(--muted) }
.weekdays label:has(:checked) { border-color: var(--primary); background: var(--primary); color: var(--primary-foreground); font-weight: 650 }
.weekdays label:has(:focus-visible) { outline: 2px solid var(--ring); outline-offset: 2px }

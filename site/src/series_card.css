article { gap: .7rem }
h2 { display: flex; gap: .6rem; align-items: center; overflow-wrap: anywhere }
h2 a { color: inherit; text-decoration: none }
h2 a:hover { text-decoration: underline }
.strip { display: flex; flex-wrap: wrap; gap: .25rem; padding: 0; list-style: none }
.strip li { display: grid; grid-template: 1.1rem 1.75rem / 1.75rem; margin: 0 }
.strip small { font-size: .7rem; color: var(--muted-foreground) }

.strip span {
  display: grid;
  place-content: center;
  border: 1.5px var(--line, solid) var(--edge);
  border-radius: 6px;
  background: var(--fill);
  color: var(--ink);
  font-size: .75rem;
  font-weight: 600;
}

.top { flex-wrap: nowrap; align-items: start; justify-content: space-between }
.top > a { flex: none }

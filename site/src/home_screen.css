.overview { display: grid; grid-template-columns: minmax(0, 1fr); gap: 2rem 3rem; align-items: start }
.cards { padding-top: 1rem }
.next { display: flex; gap: .8rem; align-items: center; color: inherit; text-decoration: none }
.next span { display: grid; line-height: 1.35; overflow-wrap: anywhere }
.next:hover strong { text-decoration: underline }
.place { color: var(--muted-foreground) }

@media (min-width: 56rem) {
  .overview { grid-template-columns: 17rem minmax(0, 1fr) }
  aside h2 { margin-top: .4rem }
}

.welcome {
  display: grid;
  grid-template-columns: repeat(auto-fit, minmax(min(100%, 22rem), 1fr));
  gap: 3rem;
  place-content: center;
  align-items: center;
  max-width: 64rem;
  min-height: 100dvh;
  margin-inline: auto;
  padding: 1.5rem;
}

.product { display: flex; gap: .5rem; align-items: center; font-weight: 650; color: var(--primary-text) }
h1 { font-size: clamp(2rem, 5vw, 2.9rem); line-height: 1.1; letter-spacing: -.03em }
.pitch { font-size: 1.1rem; color: var(--muted-foreground) }
.weeks { display: flex; gap: .5rem; margin-top: .5rem; padding: 0; list-style: none }

.weeks li {
  display: grid;
  flex: 1;
  padding: .6rem 0;
  border-radius: var(--radius);
  background: var(--usual);
  color: var(--on-usual);
  font-weight: 600;
  text-align: center;
}

.weeks li.elsewhere { background: var(--elsewhere); color: var(--on-elsewhere) }
.weeks small { color: inherit; font-weight: 400 }

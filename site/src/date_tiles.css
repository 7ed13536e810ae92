.tiles, .tally { padding: 0; list-style: none }
.tiles { display: grid; grid-template-columns: repeat(auto-fill, minmax(var(--tile-width, 9.5rem), 1fr)); gap: .6rem }

.tile {
  display: flex;
  gap: .7rem;
  align-items: center;
  margin: 0;
  padding: .55rem;
  border: 1px solid var(--border);
  border-radius: calc(var(--radius) + 2px);
  background: var(--card);
}

.tile.elsewhere { background: color-mix(in srgb, var(--edge) 12%, var(--card)); border-color: var(--edge) }
.tile.left-over { background: color-mix(in srgb, var(--edge) 6%, var(--card)) }
.tile.dropped .leaf { text-decoration: line-through }
.tile.over, .tile.dropped { border-color: var(--border); background: none; color: var(--muted-foreground) }

.details {
  display: flex;
  flex: 1;
  gap: .5rem;
  align-items: center;
  justify-content: space-between;
  min-width: 0;
  line-height: 1.3;
  overflow-wrap: anywhere;
}

.details :global(p) { margin: 0 }
.details :global(mark) { padding: 0 .35rem; border-radius: 4px; background: var(--foreground); color: var(--background) }
.details :global(small) { display: block; color: var(--muted-foreground) }

.leaf {
  display: grid;
  flex: none;
  place-content: center;
  width: 2.9rem;
  height: 2.9rem;
  border: 1.5px var(--line, solid) var(--edge);
  border-radius: var(--radius);
  background: var(--fill);
  color: var(--ink);
  font-size: 1.15rem;
  font-weight: 650;
  line-height: 1.1;
  text-align: center;
}

.leaf.with-year { height: 3.5rem }
.leaf small { color: inherit; font-size: .7rem; font-weight: 550; line-height: 1.1 }
.tally { display: flex; flex-wrap: wrap; gap: .25rem 1.25rem }
.tally li { margin: 0 }

.tally li::before {
  content: "";
  display: inline-block;
  width: .8rem;
  height: .8rem;
  margin-inline-end: .4rem;
  border: 1.5px var(--line, solid) var(--edge);
  border-radius: 3px;
  background: var(--fill);
  vertical-align: -1px;
}

.tiles { display: grid; grid-template-columns: repeat(auto-fill, minmax(10rem, 1fr)); gap: 0.5rem }

.tile {
  display: flex;
  align-items: center;
  gap: 0.6rem;
  padding: 0.55rem;
  border: 1px solid var(--border);
  border-radius: 0.75rem;
  background: var(--card);
  text-align: start;
}

.tile:hover { border-color: var(--primary-text) }
.tile > :global(svg) { flex: none; color: var(--primary-text) }
.words { display: grid; flex: 1; min-width: 0; line-height: 1.25; overflow-wrap: anywhere }
.words small { color: var(--muted-foreground) }

@media (width < 40rem) {
  .tile > :global(svg) { display: none }
}

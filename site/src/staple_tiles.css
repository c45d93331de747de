.tiles { display: grid; grid-template-columns: repeat(auto-fill, minmax(min(10.5rem, 45%), 1fr)); gap: 0.6rem }

.tile {
  position: relative;
  display: flex;
  align-items: center;
  gap: 0.6rem;
  padding: 0.55rem;
  border: 1px solid var(--border);
  border-radius: 0.75rem;
  background: var(--card);
  text-align: start;
}

.tile:hover { border-color: var(--primary-text) }
.tile[aria-pressed="true"] { border-color: var(--primary-text); background: var(--selected) }
.words { display: grid; flex: 1; min-width: 0; line-height: 1.25; overflow-wrap: anywhere }
.words small { color: var(--muted-foreground) }

.chosen {
  position: absolute;
  inset: -0.4rem -0.3rem auto auto;
  min-width: 1.3rem;
  border-radius: 1rem;
  background: var(--primary);
  color: var(--primary-foreground);
  font-size: 0.75rem;
  font-weight: 700;
  line-height: 1.3rem;
  text-align: center;
}

@media (width < 40rem) {
  .tile { gap: 0.45rem; padding: 0.45rem; font-size: 0.95rem }
}

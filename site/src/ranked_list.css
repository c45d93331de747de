.ranked { container-type: inline-size }

.want {
  display: grid;
  flex: 1;
  grid-template-columns: auto auto minmax(0, 1fr) auto auto;
  align-items: center;
  gap: 0.5rem 0.75rem;
  min-width: 0;
  padding-block: 0.4rem;
}

.rank { min-width: 1ch; color: var(--muted-foreground); font-weight: 700 }

.title { display: grid; overflow-wrap: anywhere }
.result { color: var(--covered); font-size: 0.85rem; font-weight: 500; overflow-wrap: normal }
.result.smaller { color: var(--warning) }
.result.skipped { color: var(--skipped) }

.sizes { display: grid; grid-template-columns: 11.25rem 11.25rem; gap: 0.5rem }
.sizes label { gap: 0.1rem; color: var(--muted-foreground); font-size: 0.75rem; font-weight: 400 }
.sizes select { width: 100%; min-width: 0; font-size: 0.875rem }

.one-pack { grid-area: 2 / 4; justify-self: start; font-size: 0.85rem; font-weight: 400 }

@container (max-width: 44rem) {
  .want { grid-template-columns: auto auto minmax(0, 1fr) auto }
  .sizes { grid-area: 2 / 1 / 3 / -1; grid-template-columns: 1fr 1fr }
  .one-pack { grid-area: 3 / 1 / 4 / -1 }
}

.lines { margin: 0; padding: 0; list-style: none }
.lines li { display: flex; align-items: baseline; gap: 0.5rem; padding-block: 0.4rem }
.item { min-width: 0; font-weight: 500; overflow-wrap: anywhere }
.size { flex: 1; color: var(--muted-foreground) }
.amount { margin-inline-start: auto; white-space: nowrap }
.skipped .item { color: var(--muted-foreground); font-weight: 400; text-decoration: line-through }
.skipped .amount { color: var(--skipped) }

.total {
  display: flex;
  align-items: baseline;
  justify-content: space-between;
  padding-top: 0.75rem;
  border-top: 2px dashed var(--border);
  font-weight: 600;
}

.total strong { font-size: 1.7rem; letter-spacing: -0.02em }

.limit-bar {
  display: flex;
  height: 0.8rem;
  overflow: hidden;
  border-radius: 1rem;
  background: var(--accent);
}

.limit-bar span { background: var(--swatch); transition: width 0.25s }
.covers { --swatch: var(--covered) }
.upgrades { --swatch: var(--upgraded) }
.bag { --swatch: #3b82c4 }
.left { --swatch: var(--accent) }

.legend { display: flex; flex-wrap: wrap; justify-content: space-between; gap: 0.5rem; margin: 0 }
.legend:has(.bag) { display: grid; grid-template-columns: 1fr 1fr }
.legend div { display: block }
.legend dt { color: var(--muted-foreground); font-size: 0.8rem; font-weight: 400 }
.legend dd { margin: 0; padding-inline-start: 0.9rem; font-weight: 600 }

.legend dt::before {
  content: "";
  display: inline-block;
  width: 0.6rem;
  height: 0.6rem;
  margin-inline-end: 0.3rem;
  border-radius: 50%;
  background: var(--swatch);
}

.order-link {
  display: flex;
  align-items: center;
  gap: 0.9rem;
  padding: 0.9rem 1rem;
  color: inherit;
  text-decoration: none;
}

.order-link:hover { border-color: var(--primary-text) }

.code {
  padding: 0.5rem;
  border-radius: 0.5rem;
  background: var(--selected);
  color: var(--primary-text);
  font-family: ui-monospace, monospace;
  font-weight: 700;
}

.about { display: grid; flex: 1; gap: 0.2rem; min-width: 0 }
.heading { display: flex; flex-wrap: wrap; align-items: center; gap: 0.15rem 0.5rem }
.items { overflow: hidden; font-size: 0.9rem; text-overflow: ellipsis; white-space: nowrap }
.figures { display: grid; justify-items: end; white-space: nowrap }
.changes { display: grid; gap: 0.4rem }
.changes ul { margin: 0; padding-inline-start: 1.2rem }

@media (width < 40rem) {
  .order-link { gap: 0.6rem; padding: 0.75rem }
}

.steps { display: grid; gap: 2rem; min-width: 0 }
.steps section { display: grid; gap: 0.75rem }
.steps h2, .steps p { margin: 0 }
h2 { display: flex; align-items: center; gap: 0.6rem; font-size: 1.15rem }

.step {
  display: grid;
  place-items: center;
  width: 1.6rem;
  height: 1.6rem;
  border-radius: 50%;
  background: var(--primary);
  color: var(--primary-foreground);
  font-size: 0.85rem;
}

.limit { --gap: 0.75rem }
.limit .input { width: 12rem; height: 3.2rem; background: var(--card) }
.limit input { height: 100%; font-size: 1.6rem; font-weight: 700 }
.limit .row { --gap: 0.4rem }
.limit button { border-radius: 2rem }

.basket { --gap: 0.9rem; scroll-margin-top: 4.5rem }
.basket > :global(button) { width: 100%; min-height: 2.75rem }
.advice { padding: 0.6rem 0.75rem; border-radius: var(--radius); background: var(--muted); font-size: 0.9rem }

/* On a phone the basket is below the list, so this keeps its total in view. */
.running-total {
  position: sticky;
  bottom: 4.5rem;
  z-index: 1;
  display: flex;
  justify-content: space-between;
  padding: 0.8rem 1rem;
  border-radius: 0.75rem;
  background: var(--primary);
  box-shadow: 0 4px 16px #0004;
  color: var(--primary-foreground);
  font-weight: 600;
  text-decoration: none;
}

@media (width >= 60rem) {
  .running-total { display: none }
  .basket { position: sticky; top: 4.5rem }
}

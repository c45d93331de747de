.next-step { --gap: 0.75rem }
.next-step h2 { display: flex; align-items: center; gap: 0.5rem; font-size: 1.25rem }
.next-step.packed { border-color: var(--success-mark); background: var(--success-soft) }
.note { overflow-wrap: anywhere }

/* On a phone, the basket matters more than the list that it came from. */
@media (width < 60rem) {
  .with-basket { gap: 1rem }
  .with-basket > div { display: contents }
  .asked { order: 1 }
}

.pickup { display: flex; flex-wrap: wrap; gap: 0.75rem 2.5rem; margin: 0 }
.pickup div { display: block; overflow-wrap: anywhere }
.pickup dt { color: var(--muted-foreground); font-size: 0.85rem; font-weight: 400 }
.pickup dd { margin: 0 }
.large { font-size: 1.6rem; font-weight: 700 }
.place { flex-basis: 100% }

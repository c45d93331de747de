.checklist { margin: 0; padding: 0; list-style: none }
.checklist li { display: flex; align-items: center; gap: 0.75rem; margin: 0 }
.checklist li + li { border-top: 1px solid var(--border) }

.checklist label {
  display: flex;
  flex: 1;
  align-items: center;
  gap: 0.75rem;
  min-width: 0;
  padding-block: 0.6rem;
  overflow-wrap: anywhere;
  cursor: pointer;
}

.checklist input { flex: none; width: 1.4rem; height: 1.4rem; margin: 0 }
.checklist input:checked ~ strong { color: var(--muted-foreground); font-weight: 400 }
.packs { white-space: nowrap }

@media (width < 24rem) {
  .checklist li, .checklist label { gap: 0.35rem }
}

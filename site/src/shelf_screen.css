.staples {
  display: grid;
  grid-template-columns: repeat(auto-fill, minmax(min(16rem, 100%), 1fr));
  gap: 1rem;
  padding: 0;
  list-style: none;
}

.staple { display: flex; flex-direction: column; margin: 0; padding: 1rem }
.staple header { display: flex; align-items: center; gap: 0.75rem; margin-bottom: 0.75rem }
.staple h2 { flex: 1; min-width: 0; font-size: 1.05rem; overflow-wrap: anywhere }
.unlisted { border-style: dashed; background: none; box-shadow: none }

.pack {
  display: flex;
  align-items: center;
  gap: 0.75rem;
  min-height: 2.6rem;
  border-top: 1px solid var(--border);
  cursor: pointer;
}

.size { flex: 1; font-weight: 500 }
.price { font-weight: 400 }
.sold-out .size { color: var(--muted-foreground); text-decoration: line-through }
.sold-out .price { color: var(--skipped); font-weight: 600 }

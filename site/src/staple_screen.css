.columns { align-items: start }
.price-form { flex-wrap: nowrap }
.price-form strong { flex: 1 0 4rem; align-self: center; white-space: nowrap }
.price-form > div { flex: 0 1 9rem; min-width: 0 }

.new-pack {
  grid-template-columns: repeat(auto-fit, minmax(7rem, 1fr));
  align-items: start;
  max-width: none;
  padding-top: 1rem;
  border-top: 1px solid var(--border);
}

/* This lines the button up with the fields, which have labels over them. */
.new-pack button { align-self: end; width: 100% }

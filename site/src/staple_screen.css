h1 { overflow-wrap: anywhere }
.columns { align-items: start }
.columns > form { min-width: 14rem }
.prices { container-type: inline-size }
.price-form strong { flex: 1 0 auto; align-self: center; white-space: nowrap }
.price-form > div { flex: 0 0 9rem; min-width: 0 }

/* In a narrow card the size goes above, so that the field has room for every digit. */
@container (width < 25rem) {
  .price-form { row-gap: 0.25rem }
  .price-form strong { flex-basis: 100% }
  .price-form > div { flex: 1 0 8rem }
}

.new-pack {
  grid-template-columns: repeat(auto-fit, minmax(7rem, 1fr));
  align-items: start;
  max-width: none;
  padding-top: 1rem;
  border-top: 1px solid var(--border);
}

/* This lines the button up with the fields, which have labels over them. */
.new-pack button { align-self: end; width: 100% }

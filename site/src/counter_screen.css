.search { max-width: 18rem }
.columns { --column-width: 22rem; align-items: start }
.columns section { --gap: 0.6rem; min-width: 0 }
.customer { min-width: 0; overflow-wrap: anywhere }

.queues {
  display: grid;
  grid-template-columns: repeat(auto-fit, minmax(min(24rem, 100%), 1fr));
  align-items: start;
  gap: 1.5rem 2rem;
  margin-top: 1.5rem;
}

.queues section { --gap: 0.6rem; min-width: 0 }
.customer { min-width: 0; overflow-wrap: anywhere }

/* On a phone the figures share one row, so that the first order is in view. */
@media (width < 40rem) {
  .stats { display: grid; grid-template-columns: auto auto auto; gap: 0.75rem }
  .stats dt, .stats dd + dd { font-size: 0.8rem }
  .stats dt + dd { font-size: 1.2rem }
}

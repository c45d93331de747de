.welcome { display: grid; grid-template-columns: minmax(0, 1fr); align-items: start; gap: 1.5rem 4rem }
.pitch { display: grid; gap: 0.75rem }
.pitch > * { margin: 0 }
.pitch h1 { font-size: clamp(2rem, 5vw, 2.8rem); line-height: 1.05 }
.shop { display: flex; align-items: center; gap: 0.5rem; color: var(--primary-text); font-weight: 700 }
.example { --gap: 0.75rem }

@media (width >= 52rem) {
  .welcome { grid-template-columns: minmax(0, 32rem) 24rem; justify-content: center; padding-top: 2rem }
  .welcome > :global(.sign-in) { grid-area: 1 / 2 / 3; align-self: center }
}

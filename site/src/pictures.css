.picture {
  display: inline-grid;
  flex: none;
  place-items: center;
  width: 2.5rem;
  height: 2.5rem;
  border-radius: 0.75rem;
  background: color-mix(in oklab, oklch(0.75 0.16 var(--hue)) 26%, var(--card));
  color: color-mix(in oklab, oklch(0.65 0.18 var(--hue)) 55%, var(--foreground));
}

.picture :global(svg) { width: 1.35rem; height: 1.35rem }

.vehicle-form { width: 38rem; max-width: calc(100vw - 1rem) }
form { gap: 0.6rem; max-width: none }

/* A message has a row of its own, so that the fields beside it stay in line. */
form :global(.fields) { row-gap: 0.25rem }
form :global(.fields > div) { display: grid; grid-row: span 2; grid-template-rows: subgrid; align-items: end }

figure { margin: 0 }
svg { display: block; width: 100%; height: 9.5rem; border-radius: var(--radius); background: var(--asphalt) }
figcaption { margin-top: 0.3rem; color: var(--muted-foreground); font-size: 0.8rem }
.measure { stroke: var(--signal); stroke-width: 1px; vector-effect: non-scaling-stroke }
text { fill: var(--chalk); font-size: 0.45px; text-anchor: middle; dominant-baseline: central }

@media print {
  .vehicle-form { display: none }
}

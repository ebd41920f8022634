.vehicle-form { width: 38rem; max-width: calc(100vw - 1rem) }
form { gap: 0.6rem; max-width: none }
figure { margin: 0 }
svg { display: block; width: 100%; height: 9.5rem; border-radius: var(--radius); background: var(--asphalt) }
figcaption { margin-top: 0.3rem; color: var(--muted-foreground); font-size: 0.8rem }
.measure { stroke: var(--signal); stroke-width: 1px; vector-effect: non-scaling-stroke }
text { fill: var(--chalk); font-size: 0.45px; text-anchor: middle; dominant-baseline: central }

@media print {
  .vehicle-form { display: none }
}

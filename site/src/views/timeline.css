/* It keeps its height with no vehicle, so that the map doesn't move. */
.timeline {
  display: grid;
  grid-template-columns: minmax(0, 1fr);
  align-content: center;
  min-height: 10rem;
  padding: 0.5rem 1rem 0.25rem;
}

.controls { display: flex; flex-wrap: wrap; align-items: center; gap: 0.5rem }
.controls select { width: 11rem }
.play { width: 6rem }

/* They always have room for four, so that the row wraps the same way for every vehicle. */
.readings { display: flex; width: 22rem; max-width: 100%; margin: 0 0 0 auto }
.readings div { width: 5rem }
.readings div:nth-child(2) { width: 7rem }
.readings dt { color: var(--muted-foreground); font-size: 0.75rem; font-weight: 400 }
.readings dd { width: fit-content; margin: 0; font-weight: 600; font-variant-numeric: tabular-nums; white-space: nowrap }

.chart { position: relative; height: 4.25rem; margin: 0.9rem 0 0 2rem }
.chart svg, .chart input { position: absolute; inset: 0; width: 100%; height: 100%; margin: 0 }
.chart svg { overflow: visible }
.chart path { vector-effect: non-scaling-stroke }

/* The slider is unseen, and lets the chart itself be dragged or moved with the keys. */
.chart input { left: -8px; width: calc(100% + 16px); max-width: none; opacity: 0; cursor: ew-resize }
.chart:has(:focus-visible) { outline: 2px solid var(--ring); outline-offset: 3px }

.margin { fill: var(--alarm); opacity: 0.13 }
.rule { stroke: var(--border) }
.gaps { fill: none; stroke: var(--paint); stroke-width: 2px; stroke-linejoin: round }
.cursor { stroke: var(--foreground); stroke-width: 2px }

.tick, .axis { color: var(--muted-foreground); font-size: 0.72rem }
.tick { position: absolute; left: -2rem; translate: 0 -50% }
.axis { display: flex; justify-content: space-between; max-width: none; margin: 0.2rem 0 0 2rem }

@media print {
  .play { display: none }
}

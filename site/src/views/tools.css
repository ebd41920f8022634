.tools {
  display: flex;
  align-items: center;
  gap: 0.75rem;
  height: 3rem;
  padding: 0 0.75rem;
  background: #1d2128;
  color: var(--foreground);
}

.segmented { flex: none }
.hint { flex: 1; max-width: none; margin: 0; font-size: 0.85rem; line-height: 1.2 }

.sketch { fill: none; stroke: var(--signal); stroke-width: 2px; vector-effect: non-scaling-stroke }
.sketch.next { stroke-dasharray: 4 4 }
.sketch-point { fill: var(--signal) }

@media (max-width: 42rem) {
  .tools { flex-wrap: wrap; align-content: start; gap: 0.3rem; height: 5rem; padding-top: 0.4rem }
  .hint { flex-basis: 100%; order: 1 }
  .segmented :global(svg) { display: none }
}

@media print {
  .tools { display: none }
}

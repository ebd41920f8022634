.names { pointer-events: none }
.tie { stroke: var(--chalk); stroke-width: 1.5px; vector-effect: non-scaling-stroke }
circle { fill: var(--chalk); stroke: var(--asphalt); stroke-width: 1px }

.name {
  fill: var(--chalk);
  stroke: var(--asphalt);
  stroke-width: 3px;
  stroke-opacity: 0.55;
  paint-order: stroke;
  font-size: 12px;
  dominant-baseline: central;
}

.name {
  pointer-events: none;
  fill: var(--chalk);
  stroke: var(--asphalt);
  stroke-width: 3px;
  stroke-opacity: 0.55;
  paint-order: stroke;
  font-size: 12px;
  text-anchor: middle;
  dominant-baseline: central;
}

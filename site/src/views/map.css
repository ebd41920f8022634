.map-frame {
  position: relative;
  min-height: 0;
  overflow: hidden;
  background: var(--asphalt);
}

#map {
  position: absolute;
  inset: 0;
  width: 100%;
  height: 100%;
  outline-offset: -2px;
  touch-action: none;
  user-select: none;
  stroke-linejoin: round;
}

#map:focus:not(:focus-visible) { outline: none }
.drawing, #map.drawing :global(*) { cursor: crosshair }

.printed-map { display: block; width: 100%; background: var(--asphalt); stroke-linejoin: round }

.route {
  cursor: copy;
  fill: none;
  stroke: var(--chalk);
  stroke-width: 2.5px;
  vector-effect: non-scaling-stroke;
}

.trial {
  fill: none;
  stroke: var(--signal);
  stroke-width: 2.5px;
  stroke-dasharray: 6 4;
  vector-effect: non-scaling-stroke;
}

@media (max-width: 60rem) {
  .map-frame { height: min(55dvh, 85vw) }
}

@media print {
  .map-frame { height: 11cm }
  .map-frame > :global(:not(svg)) { display: none }
}

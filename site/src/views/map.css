.map-frame {
  position: relative;
  min-height: 0;
  overflow: hidden;
  background: var(--asphalt);
}

#map {
  position: absolute;
  inset: 0;
  width: 100%;
  height: 100%;
  outline-offset: -2px;
  touch-action: none;
  user-select: none;
  stroke-linejoin: round;
}

.drawing, #map.drawing :global(*) { cursor: crosshair }

.route {
  cursor: copy;
  fill: none;
  stroke: var(--chalk);
  stroke-width: 2.5px;
  vector-effect: non-scaling-stroke;
}

.trial {
  fill: none;
  stroke: var(--signal);
  stroke-width: 2.5px;
  stroke-dasharray: 6 4;
  vector-effect: non-scaling-stroke;
}

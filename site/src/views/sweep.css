/* Blending lets obstacles and other vehicles show through a fill that has to be opaque. */
.sweep { mix-blend-mode: screen }
.sweep path { vector-effect: non-scaling-stroke }
.swept-edge { fill: none; stroke: var(--paint); stroke-width: 2.5px }
.swept-ground { fill: color-mix(in srgb, var(--paint) 26%, black) }
.track { fill: none; stroke: var(--paint); stroke-width: 1px; stroke-dasharray: 3 4 }

@media print {
  .sweep { mix-blend-mode: multiply }
  .swept-ground { fill: color-mix(in srgb, var(--paint) 22%, white) }
}

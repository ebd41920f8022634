.grid-line { fill: none; stroke: var(--chalk); opacity: 0.06 }

.obstacle { cursor: move }
.obstacle path { vector-effect: non-scaling-stroke }
.booth { fill: var(--roof); stroke: var(--chalk); stroke-width: 1px }
.curb { fill: none; stroke: #e8ebee; stroke-width: 3.5px }
.curb.island { fill: var(--verge) }
.curb-paint { fill: none; stroke: #14171b; stroke-width: 2px; stroke-dasharray: 9 9 }
.guide-marks { fill: none; stroke: var(--chalk); stroke-width: 11px; stroke-dasharray: 2 4 }
.hit .booth { fill: #b8433f; stroke: #ffb3ad }
.hit .curb-paint { stroke: var(--alarm); stroke-width: 3.5px }
.selected :is(.booth, .curb, .guide-marks) { stroke: var(--signal) }

@media print {
  .curb { stroke: #8a929c }
}

.scale-bar { fill: var(--chalk); font-size: 12px; pointer-events: none }

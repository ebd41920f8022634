g, path { pointer-events: none }
text { font-size: 12px; font-weight: 700; text-anchor: middle; dominant-baseline: central }

.past-limit, .gap-line { fill: none; stroke-linecap: round; vector-effect: non-scaling-stroke }
.past-limit { stroke: var(--caution); stroke-width: 9px }
.gap-line { stroke: var(--signal); stroke-width: 3px }
.gap-tag rect { fill: var(--signal) }
.gap-tag text { fill: black }

.contact :is(path, circle) { fill: #d62f28; stroke: white; stroke-width: 1.5px }
.contact .ring { fill: var(--alarm); stroke: none; opacity: 0.45 }
.contact text { fill: white }

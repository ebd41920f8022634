.other-route, .route-name, .route-arrow { --line: #b9c1cc; pointer-events: none }
.failing { --line: #ff6b63 }

.other-route { fill: none; stroke: var(--line); stroke-width: 1.25px; vector-effect: non-scaling-stroke }
.waiting { stroke-dasharray: 4 4 }

.route-arrow { fill: var(--line); stroke: var(--asphalt); stroke-width: 2px; paint-order: stroke }
rect { fill: var(--asphalt); stroke: var(--line); stroke-width: 1px }
text { fill: var(--line); font-size: 11px; text-anchor: middle; dominant-baseline: central }

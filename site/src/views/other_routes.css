.other-route, .route-name { --line: #b9c1cc; pointer-events: none }
.failing { --line: #ff6b63 }

.other-route { fill: none; stroke: var(--line); stroke-width: 1.25px; vector-effect: non-scaling-stroke }
.waiting { stroke-dasharray: 4 4 }

rect { fill: var(--asphalt); stroke: var(--line); stroke-width: 1px }
text { fill: var(--line); font-size: 11px; text-anchor: middle; dominant-baseline: central }

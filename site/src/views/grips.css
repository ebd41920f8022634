.grip { cursor: grab; fill: white; stroke: #11151a; stroke-width: 2px }
.chosen, .turner { fill: var(--signal) }
.side { fill: var(--asphalt); stroke: var(--signal); stroke-width: 1.5px }
.arm { stroke: var(--signal); stroke-width: 1.5px; vector-effect: non-scaling-stroke }
text { fill: var(--chalk); stroke: none; font-size: 12px; font-weight: 600; text-anchor: middle; dominant-baseline: central }

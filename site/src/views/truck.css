.chassis { fill: #59626f }
.cab { fill: #f7f8fa; stroke: #11151a; stroke-width: 0.05px }
.glass { fill: #27394d }
.load { fill: var(--paint); stroke: #11151a; stroke-width: 0.05px }
.ribs { stroke: black; stroke-dasharray: 0.12 0.33; opacity: 0.18 }
.wheel { fill: #0d1014 }
.hitch { fill: white; stroke: #11151a; stroke-width: 0.08px }

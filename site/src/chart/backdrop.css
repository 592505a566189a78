.shoals, .land { vector-effect: non-scaling-stroke; stroke-linejoin: round }
.shoals { fill: var(--shoal); stroke: #23516e }
.land { fill: var(--land); stroke: var(--shore); stroke-width: 1.5 }

.grid line { stroke: var(--chart-ink); opacity: 0.11 }
.grid text { fill: var(--chart-ink); font-size: 10px; opacity: 0.8 }

.base text { fill: var(--craft); font-size: 11px; text-anchor: middle }

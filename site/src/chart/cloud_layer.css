.holds-95 { fill: var(--outer-shade); fill-opacity: 0.18 }
.holds-80 { fill: var(--middle-shade); fill-opacity: 0.2 }
.holds-50 { fill: var(--inner-shade); fill-opacity: 0.24 }

.dots { fill: none; stroke: #ffd9a0; stroke-linecap: round }
.dots.is-passed { stroke: var(--craft) }

.last-position circle, .last-position path { fill: none; stroke: white; stroke-width: 1.5 }
.last-position text { fill: white; font-size: 11px; text-anchor: middle }

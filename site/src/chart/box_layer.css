.box path { vector-effect: non-scaling-stroke; stroke: var(--craft); stroke-linejoin: round }

.outline { fill: var(--craft); fill-opacity: 0.05; stroke-width: 1.25; cursor: move }
.tracks, .transit { fill: none; pointer-events: none }
.tracks { opacity: 0.4 }
.transit { stroke-dasharray: 3 5; opacity: 0.3 }

.selected .outline { fill-opacity: 0.1; stroke-width: 2 }
.selected .tracks, .selected .transit { opacity: 0.75 }

.refused .outline { fill: #ff5c5c; fill-opacity: 0.2; stroke-dasharray: 6 5 }

.start { fill: var(--craft); stroke: var(--sea); stroke-width: 2; paint-order: stroke; pointer-events: none }

.searched, .casing { vector-effect: non-scaling-stroke; fill: none; stroke-linejoin: round }
.searched { stroke: #dbe8f4; stroke-width: 1.5; stroke-dasharray: 6 4 }
.casing { stroke: var(--sea); stroke-width: 4; stroke-opacity: 0.8 }

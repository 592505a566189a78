.dots { fill: none; stroke: #ffd9a0; stroke-linecap: round }

.last-position circle, .last-position path { fill: none; stroke: white; stroke-width: 1.5 }
.last-position text { fill: white; font-size: 11px; text-anchor: middle }

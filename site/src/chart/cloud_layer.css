.shading { fill: #ff9a3d; fill-opacity: 0.12 }
.holds-80 { fill-opacity: 0.16 }
.holds-50 { fill-opacity: 0.24 }

.dots { fill: none; stroke: #ffd9a0; stroke-linecap: round }

.last-position circle, .last-position path { fill: none; stroke: white; stroke-width: 1.5 }
.last-position text { fill: white; font-size: 11px; text-anchor: middle }

.tradeoff { width: 100% }

line { stroke: var(--border) }
text { fill: var(--muted-foreground); font-size: 10px }
path { fill: none; stroke-width: 1.25; stroke-linejoin: round }
circle { fill: var(--craft); stroke: var(--card); stroke-width: 1.5 }

/* Each curve has the color of its figure above. */
.passed { stroke: var(--cloud) }
.seen { stroke: var(--foreground) }
.found { stroke: var(--craft); stroke-width: 2.5 }
.now { stroke: var(--muted-foreground); stroke-dasharray: 2 3 }

.peak { margin: -4px 0 0; color: var(--muted-foreground); font-size: 13px }

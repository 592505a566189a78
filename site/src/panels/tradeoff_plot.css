.tradeoff { width: 100% }

line { stroke: var(--border) }
text { fill: var(--muted-foreground); font-size: 10px }
path { fill: none; stroke-width: 1.25; stroke-linejoin: round }
circle { fill: var(--craft); stroke: var(--card); stroke-width: 1.5 }

/* Each curve has the color of its figure above. */
.passed { stroke: var(--cloud) }
.seen { stroke: var(--foreground) }
.found { stroke: var(--craft); stroke-width: 2.5 }
.now { stroke: var(--muted-foreground); stroke-dasharray: 2 3 }

.curves { display: flex; justify-content: center; gap: 16px; margin: -8px 0 0; padding: 0; list-style: none }
.curves li { display: flex; align-items: center; gap: 5px; margin: 0; font-size: 11.5px }
.curves li::before { content: ""; width: 16px; border-top: 1.5px solid }
.for-passed { color: var(--cloud) }
.for-seen { color: var(--foreground) }
.for-found { color: var(--craft) }
.curves .for-found::before { border-top-width: 3px }

.peak { margin: -4px 0 0; color: var(--muted-foreground); font-size: 13px }

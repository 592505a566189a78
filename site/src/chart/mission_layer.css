/* A craft is filled in, so that it isn't taken for the badge on its box. */
.under-way { pointer-events: none }
.under-way :global(.craft-badge) { color: var(--background) }
.under-way :global(.craft-badge > circle) { fill: var(--craft); stroke: var(--background) }

.trail { fill: none; stroke: var(--craft); stroke-width: 2.5; stroke-linejoin: round; opacity: 0.85 }

/* While boxes can still be edited, the dots have to show through. */
.foreseen { stroke-width: 1; opacity: 0.5 }

.wake { fill: none; stroke: white; stroke-width: 1.5; stroke-dasharray: 6 4 }

.hull { fill: #ff5a1f; stroke: white; stroke-width: 2.5 }
.raft text { fill: white; font-size: 13px; font-weight: 600; text-anchor: middle }
.ripple { fill: none; stroke: white }

@media (prefers-reduced-motion: no-preference) {
  .ripple { animation: ripple 1.8s ease-out infinite }
}

@keyframes ripple {
  to { scale: 4; opacity: 0 }
}

/* On a small phone that's held sideways, it gives up a little of its width to the chart. */
aside {
  display: flex;
  flex-direction: column;
  width: clamp(360px, 100vw - 320px, 400px);
  border-left: 1px solid var(--border);
}

.tabs { flex: none; margin: 0; padding: 0 16px }

.pane { flex: 1; min-height: 0; margin: 0; padding: 12px; overflow-y: auto }

fieldset { display: grid; grid-template-columns: minmax(0, 1fr); gap: 12px; margin: 0; padding: 0; border: 0 }

.fleet { display: grid; gap: 6px; margin: 0; padding: 0; list-style: none }

footer { display: grid; gap: 8px; padding: 12px; border-top: 1px solid var(--border); background: var(--card) }

@media (max-width: 800px) and (orientation: portrait) {
  aside { width: auto; border-top: 1px solid var(--border); border-left: 0 }
}

/* Where there's little height, everything scrolls together. */
@media (max-width: 800px), (max-height: 520px) {
  aside { overflow-y: auto }
  .pane { flex: 1 0 auto; overflow-y: visible }
  footer { position: sticky; bottom: 0; gap: 4px; padding: 6px 12px }
}

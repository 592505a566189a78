hgroup { margin: 0; padding: 0 4px }
hgroup h2 { margin: 0; font-size: 15px }
hgroup p { margin: 0; font-size: 13px }

.presets, fieldset { display: grid; grid-template-columns: repeat(2, minmax(0, 1fr)); gap: 6px }
.presets [aria-pressed=true] { border-color: var(--cloud); color: var(--cloud) }

fieldset { gap: 6px 20px; margin: 0; padding: 0 4px; border: 0 }
fieldset h3, fieldset small { grid-column: 1 / -1 }
fieldset h3 { margin: 4px 0 0; font-size: 13px }
fieldset small, label, .locked { color: var(--muted-foreground) }

label { gap: 2px; font-size: 13px; font-weight: normal }
label :is(b, input, select) { color: var(--foreground) }
.new-row { grid-column: 1 }
.slider span { display: flex; justify-content: space-between }
.slider input { width: 100%; height: 22px; min-height: 0; margin: 0 }

.locked { display: flex; align-items: center; gap: 8px; margin: 0; padding: 0 4px; font-size: 13px }
.locked button { flex: none }

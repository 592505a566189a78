fieldset { display: grid; grid-template-columns: repeat(2, minmax(0, 1fr)); gap: 6px 20px; margin: 0; padding: 0 4px; border: 0 }
fieldset h3, fieldset small { grid-column: 1 / -1 }
fieldset h3 { margin: 4px 0 0; font-size: 13px }
fieldset small, label { color: var(--muted-foreground) }

label { gap: 2px; font-size: 13px; font-weight: normal }
label :is(input, select) { color: var(--foreground) }
.new-row { grid-column: 1 }

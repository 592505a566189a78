.help { width: min(40rem, 100vw - 24px); max-width: none }

header { display: flex; align-items: center; justify-content: space-between }
h2 { margin: 0 }

ol { display: grid; gap: 10px; margin: 0; padding-left: 20px }
ol b, ol li::marker { color: var(--cloud) }

.columns { --column-width: 14rem; align-items: start }

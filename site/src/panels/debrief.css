.debrief { --gap: 8px; padding: 4px 0 }
h2 { margin: 0; font-size: 22px }
p { margin: 0 }
b { color: var(--cloud) }

.again { display: flex; gap: 8px }
.again :global(button) { flex: 1 }

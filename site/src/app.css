.app { display: grid; grid-template: auto minmax(0, 1fr) / minmax(0, 1fr); height: 100dvh }

header {
  display: flex;
  align-items: center;
  gap: 2px;
  height: 48px;
  padding: 0 12px;
  border-bottom: 1px solid var(--border);
}

h1 { flex: 1; margin: 0 8px; font-size: 16px; white-space: nowrap }

main { display: grid; grid-template: minmax(0, 1fr) / minmax(0, 1fr) auto }

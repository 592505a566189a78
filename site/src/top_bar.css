header {
  display: flex;
  align-items: center;
  gap: 2px;
  height: 48px;
  padding: 0 12px;
  border-bottom: 1px solid var(--border);
}

h1 { flex: 1; margin: 0 8px; font-size: 16px; white-space: nowrap }

@media (max-width: 420px) {
  img { display: none }
  h1 { margin: 0; font-size: 14px; white-space: normal }
}

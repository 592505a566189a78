.hint {
  position: absolute;
  inset: 24px 0 auto;
  width: fit-content;
  max-width: calc(100% - 24px);
  margin: 0 auto;
  padding: 6px 14px;
  border: 1px solid var(--border);
  border-radius: 16px;
  background: var(--glass);
  text-align: center;
  pointer-events: none;
}

@container (max-width: 600px) {
  .hint { top: 20px; padding: 3px 10px; font-size: 12px }
}

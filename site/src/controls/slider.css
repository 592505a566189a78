.slider { gap: 2px; color: var(--muted-foreground); font-size: 13px; font-weight: normal }
.slider :is(b, input) { color: var(--foreground) }
.slider span { display: flex; justify-content: space-between }
.slider input { width: 100%; height: 22px; min-height: 0; margin: 0 }

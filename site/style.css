@import "stet/look";

@palette { color: #ffb454; gray: cool }

/* The page is always dark, as an operations room's screens are. Amber is kept for the raft. */
:root, .dark {
  --font-size: 14px;
  --background: light-dark(white, #0d1722);
  --card: light-dark(white, #142231);
  --popover: light-dark(white, #182839);
  --secondary: light-dark(whitesmoke, #1f3246);
  --accent: light-dark(whitesmoke, #1f3246);
  --muted: light-dark(whitesmoke, #182839);
  --border: #24364a;
  --sea: #081a2c;
  --shoal: #11344b;
  --land: #293630;
  --shore: #6f8c78;
  --chart-ink: #93aec6;
  --cloud: #ffb454;
  --outer-shade: #b5479b;
  --middle-shade: #f2584a;
  --inner-shade: #ff9a2e;
  --glass: rgb(13 23 34 / 0.88);
}

.helicopter { --craft: #5fd4ff }
.plane { --craft: #c9a6ff }
.cutter { --craft: #6ee7a8 }
.lifeboat { --craft: #ff8fae }

/* Toasts lie over the chart, so that they never cover the buttons. */
.toasts { --toasts-inset: auto auto 76px 12px }

@media (max-width: 800px) {
  .toasts { --toasts-inset: 60px 8px auto 8px }
}

/* Stet's own notices are at the foot of the window, where they would cover the timeline. */
@media (max-width: 1100px) and (orientation: landscape), (800px < width <= 1100px) {
  #notices { bottom: 90px }
}

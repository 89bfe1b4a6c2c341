@import "stet/look";
@import "./page_layout.css";

@palette { color: #e9b43c; gray: cool }

:root {
  --font-heading: "Iowan Old Style", "Palatino Linotype", Palatino, Georgia, "Liberation Serif", serif;
  --night: #16262b;
  --slate: #243634;
  --chalk: #f4f1e6;
  --faint-chalk: #b4c4bd;
  --gain: #8fe39b;
  --loss: #ffa08f;
}

body { background: var(--night) }
p, h1, h2, h3, ol, ul, figure { margin: 0 }

/* These are the buttons of the welcome and of the outcome. */
.choices { display: grid; gap: .5rem; margin: 0; padding: 0; border: 0 }
.choices .primary { min-height: 3rem; font-size: 1.1rem; font-weight: 700 }

/* An element with a currency's name as its class gets that currency's color. */
.sun { --coin: #f7c540 }
.moon { --coin: #c3adf5 }
.gull { --coin: #7fd0f0 }
.fern { --coin: #79c274 }
.ember { --coin: #f47f5c }

@media (prefers-reduced-motion: reduce) {
  * { animation: none !important }
}

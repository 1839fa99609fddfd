@import "stet/look";

@palette { color: #f2b93b; gray: warm }

:root {
  --font-heading: "Iowan Old Style", "Palatino Linotype", Palatino, Georgia, "Liberation Serif", serif;
  --gold: light-dark(#b47c06, #f2b93b);
  --gain: light-dark(#0b7560, #62d6b4);
  --cost: light-dark(#b0481a, #f59e72);
  --table-top: light-dark(#faf5ea, #14110d);
  --panel: light-dark(#fffdf8, #1d1914);
  --tile: light-dark(#fff, #26211a);
  --line: light-dark(#e5dbc6, #3a3227);
}

tr { --row-background: var(--tile); }
body { background: var(--table-top); }

h1, h2 { font-family: var(--font-heading); letter-spacing: 0; }
h1 { font-size: 1.8rem; }
h2 { font-size: 1.3rem; }

.gain { color: var(--gain); }
.cost { color: var(--cost); }

.eyebrow {
  font: 600 0.75rem/1.4 var(--font-sans);
  letter-spacing: 0.08em;
  text-transform: uppercase;
}

/* An item's icon is decoration, so it stays out of copied text. */
.emoji::before { content: attr(data-icon); }

.pencil { display: inline-grid; place-content: center; width: 1.5rem; height: 1.5rem; color: var(--muted-foreground); }
.pencil:hover { color: var(--primary-text); }
.pencil svg { width: 0.85rem; height: 0.85rem; }

footer > .delete { margin-inline-end: auto; }

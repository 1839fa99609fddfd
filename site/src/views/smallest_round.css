.smallest { grid-column: 1 / -1; display: grid; gap: 0.4rem; overflow-wrap: anywhere; }
.smallest:not(:has(p)) { display: none; }
h3, p { margin: 0; }

.smallest { grid-column: 1 / -1; display: grid; gap: 0.4rem; overflow-wrap: anywhere; }
.smallest:not(:has(p)) { display: none; }
h3, p { margin: 0; }
ol { columns: 13rem; margin: 0.6rem 0 0; padding: 0; list-style: none; font-size: 0.85rem; }
li { margin: 0; break-inside: avoid; }

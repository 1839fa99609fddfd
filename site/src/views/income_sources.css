p { margin: 0; }
.row > p:first-child { flex: 1 1 20rem; }
.columns { align-items: start; }
.breakdown { margin-inline: 0; border: 1px solid var(--line); border-radius: 0.6rem; background: var(--tile); }

.shell > header { padding-inline: 1rem; background: var(--panel); border-color: var(--line); }
.brand { font: 700 1.25rem var(--font-heading); }
.brand img { width: 1.6rem; }

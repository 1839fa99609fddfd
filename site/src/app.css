.shell > header { padding-inline: 1rem; background: var(--panel); border-color: var(--line); }
.brand { font: 700 1.25rem var(--font-heading); }
.brand img { width: 1.6rem; }

.unreadable { margin: 0; border-radius: 0; }

.count {
  min-width: 1.2rem;
  padding-inline: 0.3rem;
  border-radius: 1rem;
  background: var(--destructive-fill);
  color: var(--destructive-foreground);
  font-size: 0.72rem;
  font-weight: 700;
  line-height: 1.2rem;
  text-align: center;
}

.count.mild { background: var(--warning-soft); color: var(--warning); }

@media (width < 48rem) {
  .brand { font-size: 0.95rem; line-height: 1.05; }
  .brand span { white-space: normal; }
  nav a { position: relative; }
  .count { position: absolute; top: 0.15rem; left: 57%; }
}

@media (48rem <= width < 74rem) {
  .brand span { position: absolute; clip-path: inset(50%); }
}

@media (48rem <= width < 58rem) {
  nav :global(svg) { display: none; }
}

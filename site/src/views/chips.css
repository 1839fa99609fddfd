.item-chip {
  display: inline-flex;
  gap: 0.3em;
  color: inherit;
  font-weight: 400;
  text-decoration: none;
  overflow-wrap: anywhere;
}

.item-chip:hover > :last-child { color: var(--primary-text); text-decoration: underline; }

.terms, .terms > span { display: flex; flex-wrap: wrap; gap: 0 0.4rem; margin: 0; font-size: 0.85rem; }

.kind { display: inline-flex; color: var(--muted-foreground); }
.kind :global(svg) { width: 1rem; height: 1rem; }

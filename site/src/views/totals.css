.totals { flex: none; background: var(--tile); margin-inline: 0; border: 1px solid var(--line); border-radius: 0.6rem; font-size: 0.85rem; }
.totals :global(:is(th, td)) { height: auto; min-width: 0; padding: 0.4rem 0.25rem; }
.totals :global(.item-chip) { overflow-wrap: normal; }
.totals :global(tr:last-child td) { border-bottom: 0; }
.stake { margin: 0; font-size: 0.85rem; }

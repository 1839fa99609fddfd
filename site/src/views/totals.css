.totals { flex: none; font-size: 0.85rem; }
.totals :global(:is(th, td)) { height: auto; min-width: 0; padding: 0.4rem 0.55rem; }
.stake { margin: 0; font-size: 0.85rem; }

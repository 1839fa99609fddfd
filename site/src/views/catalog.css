.bag { display: flex; flex-wrap: wrap; align-items: center; gap: 0.1rem 0.6rem; }
.ledger { margin-inline: 0; border: 1px solid var(--line); border-radius: 0.6rem; background: var(--tile); }

.tally {
  display: flex;
  flex-direction: column;
  gap: 0.8rem;
  width: 21rem;
  padding: 1rem;
  border-inline-start: 1px solid var(--line);
  outline: none;
  background: var(--panel);
}

.tally > :global(*) { flex: none; }
h2, h3, p { margin: 0; }
header { min-height: 2rem; }

.invitation { display: grid; justify-items: center; gap: 0.5rem; padding: 3rem 0.75rem; text-align: center; }
.invitation > :global(svg) { width: 2.5rem; height: 2.5rem; color: var(--gold); stroke-width: 1.4; }

.outcome { display: grid; gap: 0.4rem; padding: 0.7rem 0.8rem; border-radius: 0.6rem; background: var(--secondary); }
.outcome, .strip { overflow-wrap: anywhere; }
.outcome.free_profit { background: var(--destructive-soft); }
.outcome.free_profit b { color: var(--destructive); }

.stops :global(li) { padding-block: 0.2rem; }
.stop { display: flex; flex: 1; align-items: center; gap: 0.3rem; font-size: 0.85rem; }
.stop span { flex: 1; overflow-wrap: anywhere; }
.stop input { width: 4.75rem; }

.strip {
  display: none;
  flex-wrap: wrap;
  gap: 0.2rem 0.8rem;
  position: sticky;
  bottom: 4.25rem;
  width: 100%;
  margin-top: 1rem;
  padding: 0.7rem 0.9rem;
  border: 1px solid var(--gold);
  border-radius: 0.6rem;
  background: var(--panel);
  box-shadow: 0 0.3rem 1.2rem #0005;
}

@media (width < 48rem) {
  .strip { display: flex; }
  .tally { width: auto; border-inline-start: 0; border-top: 1px solid var(--line); }
}

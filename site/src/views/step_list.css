.steps { display: grid; gap: 0.7rem; margin: 0; padding: 0; list-style: none; counter-reset: step; }
.steps li { display: flex; align-items: center; gap: 0.75rem; margin: 0; }
.steps li > div { flex: 1; min-width: 0; overflow-wrap: anywhere; }
.steps .row { --gap: 0.4rem; }

.steps li::before {
  display: grid;
  place-items: center;
  min-width: 1.7rem;
  height: 1.7rem;
  border: 1.5px solid var(--gold);
  border-radius: 1rem;
  font-weight: 700;
  content: counter(step);
  counter-increment: step;
}

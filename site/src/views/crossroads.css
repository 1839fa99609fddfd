.crossroads { display: flex; flex-direction: column; outline: none; }
.ways { display: contents; }
.sources { --tone: var(--gain); }
.uses { --tone: var(--cost); }
.wires { display: none; }

.ways > header {
  display: flex;
  align-items: center;
  justify-content: space-between;
  margin-block: 0.75rem 0.25rem;
}

.ways h2 { margin: 0; color: var(--tone); }

.hub { display: grid; justify-items: center; padding-block: 0.6rem; text-align: center; }
.caption { padding-top: 0.6rem; }
.caption h1 { margin: 0; font-size: 1.45rem; line-height: 1.1; overflow-wrap: anywhere; }

.income { display: block; font-size: 0.85rem; }

.coin {
  display: grid;
  place-items: center;
  width: 6.5rem;
  height: 6.5rem;
  border: 3px solid var(--gold);
  border-radius: 50%;
  outline: 1px dashed color-mix(in srgb, var(--gold) 55%, transparent);
  outline-offset: -9px;
  background: radial-gradient(circle at 35% 25%, color-mix(in srgb, var(--gold) 25%, var(--tile)), var(--tile) 75%);
  box-shadow: 0 0 3.5rem color-mix(in srgb, var(--gold) 28%, transparent);
  font-size: 2.9rem;
}

.way {
  display: flex;
  position: relative;
  margin: 0.42rem 0;
  border: 1px solid var(--line);
  border-radius: 0.6rem;
  background: var(--tile);
}

.way:is(:hover, :focus-within) { border-color: var(--tone); }
.way.missing { padding: 0.9rem; border: 1px dashed var(--warning); background: none; color: var(--warning); }
.about { display: grid; flex: 1; align-content: center; min-width: 0; padding: 0.45rem 0.7rem; }
.tags { display: flex; gap: 0.25rem; position: absolute; top: -0.58rem; right: 3.7rem; }
.tags :global(.badge) { min-height: 0; padding: 0 0.35rem; font-size: 0.7rem; line-height: 1.05rem; text-decoration: none; }
.title { display: flex; align-items: center; gap: 0.4rem; margin-inline-end: -0.35rem; }
.title h3 { flex: 1; margin: 0; font: 600 0.9rem/1.35 var(--font-sans); overflow-wrap: anywhere; }

.follow {
  display: grid;
  flex: none;
  place-content: center;
  justify-items: center;
  gap: 0.1rem;
  width: 3.2rem;
  border-inline-start: 1px solid var(--line);
  border-radius: 0 0.55rem 0.55rem 0;
  color: var(--tone);
  font-size: 0.7rem;
}

.follow:hover { background: color-mix(in srgb, var(--tone) 16%, transparent); }

@container (min-width: 38rem) {
  .crossroads {
    display: grid;
    grid-template: auto / minmax(0, 1fr) 5.5% 6.5rem 5.5% minmax(0, 1fr);
    grid-auto-rows: 1fr;
    max-width: 66rem;
    margin-inline: auto;
  }

  .hub { grid-column: 3; grid-row-start: 2; grid-template-rows: 1fr auto 1fr; }
  .coin { grid-row: 2; }
  .caption { grid-row: 3; }
  .ways > header { grid-row: 1; }
  .sources > * { grid-column: 1; }
  .uses > * { grid-column: 5; }
  .way { grid-row-end: span 2; }
  .way.missing { align-self: center; }
  .wires { display: block; position: relative; grid-row-start: 2; }
  .sources > .wires { grid-column: 2; }
  .uses > .wires { grid-column: 4; }
  .wires svg { position: absolute; width: 100%; height: 100%; }
  .wires path { fill: none; stroke: var(--tone); stroke-width: 2; opacity: 0.7; vector-effect: non-scaling-stroke; }
  .wires .limited { stroke-dasharray: 3 5; }
}

@media (prefers-reduced-motion: no-preference) {
  .coin { animation: flip 0.35s ease-out; }
}

@keyframes flip {
  from { transform: rotateY(90deg); }
}

.ring {
  container-type: inline-size;
  position: relative;
  align-self: start;
  width: 100%;
  max-width: 36rem;
  margin: 0 auto;
  background: radial-gradient(closest-side, color-mix(in srgb, var(--gold) 15%, transparent), transparent);
}

svg { display: block; width: 100%; }
text { fill: currentColor; font-size: 19px; text-anchor: middle; dominant-baseline: central; }
marker path { fill: var(--muted-foreground); fill: context-stroke; }

.passage { stroke: var(--gain); }
.passage.prize { stroke: var(--gold); }
.passage polyline { fill: none; stroke-width: 2.2; stroke-linecap: round; }
.passage .beads { stroke-width: 6.5; stroke-dasharray: 0 30; }
.passage rect { fill: var(--tile); stroke: var(--line); }
.passage text { stroke: none; }

.station { fill: var(--tile); stroke: var(--gold); stroke-width: 2; }
.station-number { font-size: 16px; font-weight: 700; }

.station-name, figcaption { position: absolute; translate: -50% -50%; text-align: center; overflow-wrap: anywhere; }
.station-name { width: 19%; font-size: max(0.65rem, 2.5cqi); font-weight: 600; line-height: 1.2; }

figcaption { top: 50%; left: 50%; color: inherit; font-size: max(0.75rem, 3cqi); line-height: 1.1; }
figcaption b { display: block; color: var(--gold); font: 700 7cqi/1.1 var(--font-heading); }
figcaption .long { font-size: 4cqi; }

/* The beads come to rest after a while, so that an open tab doesn't keep the processor busy. */
@media (prefers-reduced-motion: no-preference) {
  .beads { animation: circulate 1.8s linear 10; }
  .endless .beads { animation-duration: 0.7s; animation-iteration-count: 26; }
}

@keyframes circulate {
  to { stroke-dashoffset: -30; }
}

.detail { container-type: inline-size; padding: 1.25rem clamp(1rem, 2.5vw, 2rem) 2rem; }
.detail > * { max-width: 72rem; margin-inline: auto; }
h2 { font-size: 1.8rem; }
h3 { margin: 0; }
hgroup { flex: 1 1 22rem; }
hgroup :global(.average) { display: block; margin-top: 0.4rem; }

.parts { display: grid; grid-template-columns: minmax(0, 1fr); gap: 1.25rem 2rem; margin-top: 1.25rem; }
.stack { --gap: 0.7rem; }

@container (min-width: 50rem) {
  .parts:not(.long), .long .replay { grid-template-columns: minmax(0, 4fr) minmax(0, 3fr); }
  .long .replay { display: grid; align-items: start; column-gap: 2rem; }
  .long .replay > h3 { grid-column: 1 / -1; }
}

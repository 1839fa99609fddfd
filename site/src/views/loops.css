.loops { display: grid; grid-template-columns: 22rem minmax(0, 1fr); }
.loops[aria-busy="true"] { opacity: 0.5; transition: opacity 0.2s 0.3s; }

.found {
  display: grid;
  grid-auto-rows: max-content;
  align-content: start;
  gap: 0.7rem;
  padding: 1.25rem 1rem;
  border-inline-end: 1px solid var(--line);
  background: var(--panel);
}

h1, p { margin: 0; }
.longer { margin-bottom: 0.4rem; font-size: 0.85rem; }

.loop {
  display: grid;
  justify-content: stretch;
  justify-items: start;
  gap: 0.35rem;
  padding: 0.75rem 0.85rem;
  border: 1px solid var(--line);
  border-radius: 0.6rem;
  background: var(--tile);
  font-size: 0.85rem;
  text-align: start;
  overflow-wrap: anywhere;
}

.loop b { font-size: 1rem; }
.loop.endless b { color: var(--destructive); }
.loop:hover { border-color: var(--gold); }
.loop[aria-pressed="true"] { border-color: var(--gold); box-shadow: 0 0 0 1px var(--gold); }

.gifts { display: grid; gap: 0.5rem; overflow-wrap: anywhere; }
.gifts ul { display: grid; gap: 0.5rem; margin: 0; padding: 0; list-style: none; }
.gifts li { margin: 0; }
.gifts .row { --gap: 0.4rem; }

.empty { align-self: center; }
.all-clear > :global(svg) { width: 4rem; height: 4rem; color: var(--gain); stroke-width: 1.2; }

@media screen and (min-width: 55rem) {
  .loops { height: calc(100dvh - var(--look-bars)); }
  .loops > :global(*) { position: relative; overflow-y: auto; }
}

@media (width < 55rem) {
  .loops { display: block; }
  .found { border-inline-end: 0; border-bottom: 1px solid var(--line); }
}

.explorer { display: grid; grid-template-columns: 12.5rem minmax(0, 1fr) auto; }
.middle { container-type: inline-size; padding: 1rem 1.25rem 2rem; }
.intro { max-width: 66rem; margin: 0 auto 0.7rem; }
.welcome { margin-top: 12vh; }
.welcome img { width: 4rem; }

.rail {
  display: flex;
  flex-direction: column;
  gap: 0.6rem;
  padding: 1rem 0.6rem;
  border-inline-end: 1px solid var(--line);
  background: var(--panel);
}

.rail > * { flex: none; }
.rail ul { margin: 0; padding: 0; list-style: none; }
.rail li { margin: 0; }

.rail a {
  display: flex;
  align-items: center;
  gap: 0.5rem;
  padding: 0.4rem 0.55rem;
  border-radius: var(--radius);
  color: inherit;
  text-decoration: none;
}

.rail a:hover { background: var(--secondary); }
.rail a[aria-current] { background: var(--selected); font-weight: 600; }
.flag { display: flex; color: var(--warning); }
.name { flex: 1; overflow: hidden; text-overflow: ellipsis; white-space: nowrap; }

@media screen and (min-width: 75rem) {
  .explorer { height: calc(100dvh - var(--look-bars)); }
  .explorer > :global(*) { position: relative; overflow-y: auto; }
}

@media (width < 75rem) {
  .explorer { grid-template-columns: minmax(0, 1fr) auto; grid-template-rows: auto 1fr; }

  .rail {
    flex-direction: row;
    align-items: center;
    grid-column: 1 / -1;
    padding: 0.6rem 1rem;
    border-inline-end: 0;
    border-bottom: 1px solid var(--line);
    overflow-x: auto;
  }

  .rail input { width: 8.5rem; }
  .rail ul { display: flex; }
}

@media (width < 48rem) {
  .explorer { display: block; }
}

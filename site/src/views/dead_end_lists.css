.kinds { display: grid; grid-template-columns: repeat(auto-fit, minmax(16rem, 1fr)); gap: 2rem 1.25rem; }
.kind-of-end { display: grid; align-content: start; gap: 0.6rem; }

article {
  display: grid;
  justify-items: start;
  gap: 0.75rem;
  padding: 1rem;
  border: 1px solid var(--line);
  border-radius: 0.6rem;
  background: var(--tile);
}

h3, article p { margin: 0; }
h3 { font-size: 1.25rem; }
.gain { --gap: 0.4rem; }

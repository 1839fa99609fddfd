.naming { display: grid; grid-template-columns: minmax(0, 1fr) 4.5rem; gap: 0.75rem; }
.icon-choices { display: grid; grid-template-columns: repeat(10, 1fr); gap: 0.15rem; }

.icon-choices label {
  display: grid;
  place-content: center;
  position: relative;
  grid-template-columns: auto;
  aspect-ratio: 1;
  border-radius: 0.5rem;
  font-size: 1.25rem;
  cursor: pointer;
}

.icon-choices label:hover { background: var(--secondary); }
.icon-choices label:has(:checked) { background: var(--selected); box-shadow: inset 0 0 0 1.5px var(--gold); }
.icon-choices label:has(:focus-visible) { outline: 2px solid var(--ring); }

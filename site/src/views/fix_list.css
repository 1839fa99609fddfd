.fixes { grid-column: 1 / -1; }

ul {
  display: grid;
  grid-template-columns: repeat(auto-fill, minmax(12rem, 1fr));
  gap: 0.6rem;
  margin: 0.6rem 0 0;
  padding: 0;
  outline: none;
}

li {
  display: grid;
  justify-items: start;
  margin: 0;
  padding: 0.75rem 0.85rem;
  border: 1px solid var(--line);
  border-radius: 0.6rem;
  background: var(--panel);
  overflow-wrap: anywhere;
}

p { margin: 0 0 0.6rem; color: var(--muted-foreground); }
strong { color: var(--gain); }
button { align-self: end; }

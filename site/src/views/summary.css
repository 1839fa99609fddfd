.summary {
  display: grid;
  grid-template-columns: repeat(auto-fit, minmax(17rem, 1fr));
  gap: 0.5rem;
  max-width: 66rem;
  margin: 0 auto 0.6rem;
}

a {
  --tone: var(--warning);
  display: flex;
  align-items: center;
  gap: 0.55rem;
  padding: 0.6rem 0.75rem;
  border: 1px solid color-mix(in srgb, var(--tone) 30%, transparent);
  border-radius: 0.6rem;
  background: color-mix(in srgb, var(--tone) 8%, var(--panel));
  color: var(--tone);
  font-weight: 400;
  text-decoration: none;
}

a:hover { border-color: var(--tone); }
a span { flex: 1; }
.leaking { --tone: var(--destructive); }
.sound { --tone: var(--gain); }

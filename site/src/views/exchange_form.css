.exchange-dialog { width: 44rem; }
.segmented { justify-self: start; align-self: start; }
.pair { display: grid; grid-template-columns: repeat(auto-fit, minmax(15rem, 1fr)); gap: 0.75rem; }

.side {
  display: grid;
  align-content: start;
  gap: 0.5rem;
  padding: 0.75rem;
  border-radius: 0.6rem;
  background: color-mix(in srgb, var(--tone) 9%, transparent);
}

.paid { --tone: var(--cost); }
.gained { --tone: var(--gain); }
.side h3 { margin: 0; color: var(--tone); }
.side > button { justify-self: start; }

.line { display: grid; grid-template-columns: 5.5rem minmax(0, 1fr) auto; align-items: center; gap: 0.2rem 0.35rem; }
.line > button { grid-area: 1 / 3; }
.line :global(input) { width: 100%; min-width: 0; }
.line > :global(small) { grid-column: 1 / -1; order: 1; }

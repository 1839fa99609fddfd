.choice { max-width: 20rem; }
.emoji { margin-inline-end: 0.4rem; }
.answer > :is(p, h2) { margin: 0; }
.stats { grid-template-columns: repeat(auto-fit, minmax(8.5rem, 1fr)); }
.figure { overflow-wrap: anywhere; }
.endless { color: var(--destructive); }

@media (width < 48rem) {
  .figure { font-size: 1.35rem; }
}

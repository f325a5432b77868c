.positions {
  display: grid;
  grid-template-columns: minmax(0, 1fr);
  gap: 0.75rem;
  padding-bottom: 1rem;
}

.new-member { display: flex; flex-flow: row wrap; gap: 0.5rem; }
.new-member > * { width: auto; }
.screen-head > :global(.alert) { width: 100%; }

.sheet :global(thead th), .sheet :global(thead th *) { white-space: normal; }
.sheet :global(thead th) { padding-block: 0.375rem; vertical-align: bottom; }

.party { font-weight: 600; color: var(--party); }

/* A position that follows the line keeps quiet, so that the others stand out. */
.position {
  width: 7.5rem;
  border-color: transparent;
  background-color: transparent;
  box-shadow: none;
  scroll-margin-left: 9.5rem; /* The names stay in place, and would cover it. */
}

.position:hover { border-color: var(--input); }

.position.rebel {
  font-weight: 700;
  color: var(--rebel);
  background-color: color-mix(in srgb, var(--rebel) 12%, var(--card));
}

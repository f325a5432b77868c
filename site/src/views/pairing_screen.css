.pairing { display: grid; grid-template-columns: minmax(0, 1fr); gap: 0.75rem 1rem; }
.screen-head { grid-column: 1 / -1; }

.first-steps { padding: 2rem; }
.first-steps h3 { margin: 0; font-size: 1.375rem; }
.first-steps ol { margin: 0.75rem 0 1.25rem; line-height: 1.9; }

/* On a desk, the screen fills the window, and the board and the pairs each scroll by themselves. */
@media screen and (min-width: 60rem) {
  .pairing {
    height: 100%;
    min-height: 22rem; /* A shorter board would be all headings. */
    grid-template: auto minmax(0, 1fr) / minmax(0, 1fr) clamp(17rem, 21vw, 22rem);
    align-items: start;
  }

  .pairing > :global(*) { max-height: 100%; }
  .pairing > :global(aside) { overflow-y: auto; }
}

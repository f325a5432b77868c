p { margin: 0; overflow-wrap: anywhere; }

/* A long list scrolls by itself, to leave room for what the choice would do. */
.offers {
  max-height: 40dvh;
  overflow-y: auto;
  border: 1px solid var(--border);
  border-radius: var(--radius);
}

label { display: flex; align-items: center; gap: 0.75rem; padding: 0.5rem 0.75rem; cursor: pointer; }
label + label { border-top: 1px solid var(--border); }
label:has(:checked) { background: var(--muted); }
label > span { min-width: 0; overflow-wrap: anywhere; }
input { flex: none; scroll-margin-block: 1.5rem; }
b { font-weight: 600; }
small { display: block; color: var(--muted-foreground); }

/* They're scrolled clear of the buttons, with room for the first vote under them. */
.warnings { display: grid; gap: 0.25rem; scroll-margin-block: 1rem 14rem; }
.warnings :global(.ended) { margin: 0; font-size: 0.75rem; font-weight: 600; }

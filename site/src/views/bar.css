.bar {
  display: flex;
  flex-wrap: wrap;
  align-items: center;
  gap: 0 2rem;
  padding: 0 var(--gutter);
  background: #17402f;
  color: #f6f2e9;
}

h1 {
  display: flex;
  align-items: center;
  gap: 0.5rem;
  min-height: 3rem;
  margin: 0;
  font-size: 1.375rem;
  color: inherit;
}

.tools {
  display: flex;
  align-items: center;
  gap: 0.125rem;
  min-width: 0;
  margin-inline-start: auto;
}

.tools > :global(button) { color: inherit; outline-color: currentColor; }
.tools > :global(button:is(:hover, [aria-expanded="true"])) { background: #ffffff22; }

.screens { align-self: stretch; margin: 0; border: 0; box-shadow: none; }

.screens :global([role="tab"]) {
  height: auto;
  min-height: 2.75rem;
  color: #c5d6cc;
  outline-color: currentColor;
}

.screens :global([role="tab"]:hover) { color: #fff; }

.screens :global([role="tab"][aria-selected="true"]) {
  color: #fff;
  border-color: transparent;
  box-shadow: inset 0 -3px #e5b85c;
}

@media (max-width: 56rem) {
  .bar { display: grid; grid-template-columns: auto minmax(0, 1fr); column-gap: 0.5rem; }
  h1 { font-size: 1.125rem; }
  .tools { justify-content: end; gap: 0; margin: 0; }
  .screens { grid-area: 2 / 1 / 3 / 3; }
}

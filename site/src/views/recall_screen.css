.recall { margin: 1rem 0; }

hgroup {
  display: flex;
  flex-wrap: wrap;
  align-items: baseline;
  justify-content: space-between;
  gap: 0 1rem;
  margin-bottom: 0.5rem;
}

h3 { margin: 0; font-size: 1.5rem; }
hgroup p { margin: 0; color: var(--muted-foreground); }
h4 { margin: 1.5rem 0 0.25rem; color: var(--alarm); }
ul { margin: 0; padding: 0; list-style: none; }

/* The table's columns are wider than a sheet of paper, so there they fit their text instead. */
@media print {
  .recall { padding: 0 0.75rem; }
  .recall :global(table) { width: 100% !important; min-width: 0 !important; table-layout: auto; }
  .recall :global(:is(col, th, td)) { width: auto !important; min-width: 0 !important; }
}

/* On paper, each name has a box to tick once its member has been told. */
@media print {
  .tick-box {
    display: inline-block;
    width: 0.75rem;
    height: 0.75rem;
    margin-inline-end: 0.375rem;
    border: 1px solid;
  }
}

/* On screen, the warning is in the heading above the sheet, which isn't printed. */
.printed-warning { margin-bottom: 0.5rem; font-weight: 700; }

@media screen {
  .printed-warning { display: none; }
}

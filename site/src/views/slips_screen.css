.slips {
  display: grid;
  grid-template-columns: repeat(auto-fill, minmax(min(19rem, 100%), 1fr));
  gap: 1rem;
  padding: 1rem 0;
}

.slip {
  display: flex;
  flex-direction: column;
  padding: 1rem 1.25rem;
  border: 1px solid var(--border);
  border-top: 4px solid var(--party);
  background: var(--card);
  overflow-wrap: anywhere;
  break-inside: avoid;
}

header {
  display: flex;
  align-items: center;
  justify-content: space-between;
  font-size: 0.6875rem;
  letter-spacing: 0.1em;
  text-transform: uppercase;
  color: var(--muted-foreground);
}

.stamp {
  padding: 0.125rem 0.5rem;
  border: 2px solid;
  border-radius: 0.25rem;
  rotate: 4deg;
  white-space: nowrap;
  color: var(--good);
}

.stamp.partial { color: var(--alarm); }

h3 { margin: 0.25rem 0 0; font-size: 1.5rem; }
p { margin: 0; font-size: 0.8125rem; }
.about { font-weight: 600; color: var(--party); }
.request { color: var(--muted-foreground); }
.no-votes { margin-top: 0.75rem; }

ul { flex: 1; margin: 0.75rem 0; padding: 0; list-style: none; }

li {
  display: flex;
  gap: 0.75rem;
  margin: 0;
  padding: 0.3125rem 0;
  border-top: 1px solid var(--border);
  font-size: 0.875rem;
  line-height: 1.3;
}

time { flex: none; font-weight: 700; font-variant-numeric: tabular-nums; }
small { display: block; font-size: 0.75rem; color: var(--muted-foreground); }
.withheld small { font-weight: 700; text-transform: uppercase; color: var(--alarm); }

footer {
  display: flex;
  align-items: end;
  justify-content: space-between;
  gap: 1rem;
  margin-top: 1rem;
  font-size: 0.6875rem;
  color: var(--muted-foreground);
}

.signature { flex: none; width: 7rem; border-top: 1px solid; }

@media print {
  .slips { grid-template-columns: 1fr 1fr; gap: 0; padding: 0; }
  .slip { border: 1px dashed #777; }
}

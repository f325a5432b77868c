.unread {
  display: flex;
  flex: none;
  flex-wrap: wrap;
  align-items: center;
  justify-content: space-between;
  gap: 0.25rem 1rem;
  margin: 0 0 0.5rem;
  padding-block: 0.375rem;
}

p { margin: 0; }
button:not(.ghost) { border: 1px solid var(--input); background: var(--card); }
button:not(.ghost):hover { background: var(--muted); }

.pairs { display: grid; align-content: start; gap: 1rem; outline: none; }

header {
  display: flex;
  align-items: center;
  justify-content: space-between;
  min-height: 2rem;
  margin-bottom: 0.375rem;
}

h2 { margin: 0; font-size: 1.125rem; }
ul { display: grid; gap: 0.375rem; margin: 0; padding: 0; list-style: none; }
li { margin: 0; min-width: 0; overflow-wrap: anywhere; }
.none { margin: 0; font-size: 0.8125rem; color: var(--muted-foreground); }
.proposed-leave li:first-child { margin-top: 0.375rem; }

.pair, .leave {
  display: flex;
  flex-wrap: wrap;
  align-items: center;
  gap: 0.125rem 0.5rem;
  padding: 0.5rem 0.5rem 0.5rem 0.75rem;
  border: 1px solid var(--border);
  border-radius: var(--radius);
  background: var(--card);
  font-size: 0.875rem;
}

.proposed .pair, .leave { border: 1px dashed var(--muted-foreground); }
.confirmed .pair { box-shadow: inset 3px 0 var(--good); }
.pairs .pair.lit { border-color: var(--foreground); }

.names { width: 100%; color: var(--muted-foreground); }
.names b { font-weight: 600; color: var(--party); }

.times {
  order: 1;
  flex: 1;
  font-size: 0.75rem;
  font-variant-numeric: tabular-nums;
  color: var(--muted-foreground);
}

.buttons { order: 2; display: flex; gap: 0.125rem; }

:is(.kept-apart, .passed-over) li {
  display: flex;
  align-items: center;
  justify-content: space-between;
  font-size: 0.8125rem;
}

:is(.kept-apart, .passed-over) button { flex: none; }

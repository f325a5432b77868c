.cell {
  position: relative;
  display: grid;
  align-content: center;
  flex: 1;
  min-width: 0;
  height: 2.1875rem;
  padding: 0 0 0 2.875rem;
  line-height: 1.2;
}

.cell > * { overflow: hidden; text-overflow: ellipsis; white-space: nowrap; }

/* The cells that a request covers join up into one band. */
.asked {
  background: color-mix(in srgb, var(--party) 11%, transparent);
  transition: background 0.15s;
}

.asked.lit { background: color-mix(in srgb, var(--party) 28%, transparent); }

/* This is the member's seat, where their thread ends. */
.asked::before {
  content: "";
  position: absolute;
  z-index: 1;
  top: calc(50% - 0.375rem);
  left: 1.875rem;
  box-sizing: border-box;
  width: 0.75rem;
  height: 0.75rem;
  border: 2px solid var(--party);
  border-radius: 50%;
  background: var(--party);
}

.away::before { background: var(--card); }

.state { font-size: 0.78125rem; }
:is(.paired, .excused, .on-leave) .state { font-weight: 600; color: var(--good); }
.unpaired .state { font-weight: 700; color: var(--alarm); }

small { font-size: 0.6875rem; color: var(--muted-foreground); }
.offer { font-style: italic; }
.rebel { font-weight: 700; color: var(--rebel); }

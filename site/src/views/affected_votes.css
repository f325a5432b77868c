.changed { font-weight: 700; color: var(--alarm); }

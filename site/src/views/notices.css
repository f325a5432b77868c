/* However many there are, they leave most of the window to work in, and scroll by themselves. */
.notices {
  position: sticky;
  top: 0;
  z-index: 10;
  flex: none;
  max-height: var(--notices-height);
  overflow-y: auto;
  border-bottom: 2px solid var(--alarm);
  outline-offset: -2px;

  /* A shadow shows that there's more below, until the first layer scrolls up and covers it. */
  background:
    linear-gradient(var(--alarm-tint) 0 0) bottom / 100% 1rem no-repeat local,
    linear-gradient(transparent, color-mix(in srgb, var(--alarm) 30%, transparent)) bottom / 100% 1rem no-repeat,
    var(--alarm-tint);
}

.notice { padding: 0 var(--gutter) 0.375rem; }
.notice + .notice { border-top: 1px solid var(--border); }

header {
  position: sticky;
  top: 0;
  display: flex;
  align-items: center;
  gap: 0.5rem;
  padding-block: 0.25rem;
  background: var(--alarm-tint);
  color: var(--alarm);
}

h2 { margin: 0; font-size: 1.0625rem; color: inherit; }
button { margin-inline-start: auto; border: 1px solid var(--input); background: var(--card); }
button:hover { background: var(--muted); }
ul { margin: 0; padding: 0; list-style: none; font-size: 0.875rem; }
li { margin: 0; padding-block: 0.0625rem; overflow-wrap: anywhere; }

:global(dialog) .notices { position: static; margin-top: 1rem; }

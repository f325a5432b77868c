@import "stet/look";

/* The green of the benches, on warm paper. */
@palette { color: #1f5f4a; gray: warm }

:root {
  --font-heading: "Iowan Old Style", "Palatino Linotype", Palatino, Georgia, "Liberation Serif", serif;
  --radius: 0.5rem;
  --gutter: clamp(0.625rem, 2vw, 1.25rem);
  --notices-height: 28dvh;
  --background: var(--card);
  --paper: light-dark(#f6f2e9, #161512);
  --good: light-dark(#1b6b45, #74d3a1);
  --alarm: light-dark(#b3261e, #ff9a8f);
  --rebel: light-dark(#7b3fa8, #d0a6f2);
  --alarm-tint: color-mix(in srgb, var(--alarm) 9%, var(--card));
}

/* Whatever belongs to a party takes its color from --party. */
.government { --party: light-dark(#b4610c, #eba24e); }
.opposition { --party: light-dark(#26679c, #78b4e6); }

h2, h3 { font-family: var(--font-heading); letter-spacing: 0; }

.app { min-height: 100dvh; background: var(--paper); }
main { padding: 0.75rem var(--gutter) 1rem; }
.screen { margin: 0; padding: 0; }

@media screen and (min-width: 60rem) {
  .app { display: flex; flex-direction: column; height: 100dvh; }
  main { display: flex; flex: 1; flex-direction: column; overflow-y: auto; }
  .screen { flex: 1; min-height: 0; }
}

/* The notices stay at the top of a page that scrolls, so the focus has to stop short of them. */
html { scroll-padding-top: var(--notices-height); }

/* Each screen begins with a heading and a line under it, and then its buttons. */
.screen-head {
  display: flex;
  flex-wrap: wrap;
  align-items: center;
  justify-content: space-between;
  gap: 0.5rem 1rem;
}

.screen-head h2 { margin: 0; font-size: 1.625rem; }
.screen-head button:not(.primary) { border: 1px solid var(--input); background: var(--card); }
.screen-head button:not(.primary):hover { background: var(--muted); }
.screen-head p { margin: 0; font-size: 0.875rem; }

/* A sheet of paper on the desk, for a table to stand on. */
.sheet {
  padding: 1rem 1.25rem;
  border: 1px solid var(--border);
  border-radius: var(--radius);
  background: var(--card);
}

.verdict {
  flex: none;
  padding: 0.125rem 0.5rem;
  border-radius: 1rem;
  font-size: 0.6875rem;
  font-weight: 600;
  white-space: nowrap;
  background: var(--muted);
  color: var(--muted-foreground);
}

.verdict.may_leave { background: var(--good); color: var(--card); }

.verdict.in_part {
  background: color-mix(in srgb, var(--good) 14%, var(--card));
  color: var(--good);
}

.verdict.goes_unpaired { background: var(--alarm-tint); color: var(--alarm); }

/* These hold names and titles, which may be one long word. */
dialog h2, .outlook, .misses, .beyond-recall, .ended { overflow-wrap: anywhere; }
dialog.wide { width: 50rem; }

dialog > footer {
  display: flex;
  flex-wrap: wrap;
  justify-content: end;
  gap: 0.5rem;
  margin-top: 1rem;
}

/*
 * A question that may be higher than the window. Its buttons stay put, so the focus can start on
 * one without scrolling past the warnings. Their shadow shows that the rest runs under them.
 */
dialog.question { padding: 1.5rem 1.5rem 0; }

dialog.question footer {
  position: sticky;
  bottom: 0;
  z-index: 10;
  margin-inline: -1.5rem;
  padding: 1rem 1.5rem;
  background: var(--card);
  box-shadow: 0 -0.125rem 0.5rem color-mix(in srgb, var(--foreground) 20%, transparent);
}

/* Fields that share a line of a form, and the button that sits apart from its Save and Cancel. */
.fields { display: flex; flex-wrap: wrap; align-items: start; gap: 0.75rem; }
.fields > * { flex: 1 1 8rem; min-width: 0; }
.fields > .long { flex: 3 1 12rem; }
footer > .remove { margin-inline-end: auto; color: var(--alarm); }

@media print {
  .app { min-height: 0; background: none; }
  main, .sheet { padding: 0; border: 0; }
  .screen-only { display: none !important; }
}

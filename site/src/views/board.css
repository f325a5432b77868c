.board {
  --names: 13.5rem;
  max-width: calc(var(--names) + var(--votes) * 16rem + 2px);
  overflow: auto;
  border: 1px solid var(--border);
  border-radius: var(--radius);
  background: var(--card);
  isolation: isolate;
}

table {
  width: 100%;
  min-width: calc(var(--names) + var(--votes) * 7.5rem);
  margin: 0;
  table-layout: fixed;
  border-collapse: separate;
  border-spacing: 0;
}

th, td { padding: 0; border: 0; height: auto; white-space: normal; vertical-align: top; }
tr > :not(:first-child) { box-shadow: inset 1px 0 var(--border); }

/* The margins and the names stay in view while the rest scrolls. */
thead tr > * {
  position: sticky;
  top: 0;
  z-index: 3;
  background: var(--card);
  border-bottom: 1px solid var(--border);
}

tbody th { position: sticky; left: 0; z-index: 2; background: var(--card); text-align: start; }
thead .corner { left: 0; z-index: 4; width: var(--names); vertical-align: bottom; }

/* So the focus has to stop short of them. The headings are at most 14.4rem high. */
thead :global(button) { scroll-margin-left: var(--names); }

@media screen and (min-width: 60rem) {
  .name { scroll-margin-block: 14.75rem 1.25rem; }
}

/* Every row is exactly this high, since the threads are drawn to match. */
.line { position: relative; display: flex; align-items: center; height: 2.5rem; }
th .line { justify-content: space-between; gap: 0.5rem; padding: 0 0.75rem; }
th .line > :first-child { min-width: 0; }

b, small {
  display: block;
  overflow: hidden;
  text-overflow: ellipsis;
  white-space: nowrap;
  line-height: 1.25;
}

b { font-size: 0.875rem; font-weight: 600; color: var(--foreground); }
small { font-size: 0.75rem; font-weight: 400; color: var(--muted-foreground); }

/* A name's button covers its whole cell. */
.name { display: block; max-width: 100%; }
.name::after { content: ""; position: absolute; inset: 0; }
.name:hover { text-decoration: underline; }

.party > * { background-color: color-mix(in srgb, var(--party) 5%, var(--card)); }
.party b { font: 700 1rem/1.2 var(--font-heading); color: var(--party); }
.party th { box-shadow: inset 3px 0 var(--party); }
.party-line { padding-left: 2.875rem; font-size: 0.75rem; color: var(--muted-foreground); }

.barred {
  background-image: repeating-linear-gradient(135deg, transparent 0 5px, color-mix(in srgb, var(--foreground) 5%, transparent) 5px 7px);
}

.threads {
  position: absolute;
  top: 0;
  left: 0;
  z-index: 1;
  width: 2.25rem;
  height: 2.5rem;
  overflow: visible;
  pointer-events: none;
}

g { color: var(--good); stroke-width: 2; transition: opacity 0.15s; }
g.proposed { color: var(--muted-foreground); stroke-width: 1.5; stroke-dasharray: 3 3; }
g.lit { color: var(--foreground); stroke-width: 2.5; }
g.dim { opacity: 0.25; }

path { fill: none; stroke: currentColor; }
rect { fill: var(--card); stroke: currentColor; stroke-width: 1.25; }

text {
  fill: currentColor;
  font-size: 10.5px;
  font-weight: 700;
  text-anchor: middle;
  dominant-baseline: central;
}

.hint { margin: 0; padding: 0.75rem 0.75rem 0; font: italic 0.9375rem/1.25 var(--font-heading); }

.legend {
  display: grid;
  margin: 0;
  padding: 0.75rem;
  list-style: none;
  font-size: 0.75rem;
  color: var(--muted-foreground);
}

.legend li { display: flex; align-items: center; gap: 0.5rem; margin: 0; }
.solid { width: 1.25rem; border-top: 2px solid var(--good); }
.dashed { width: 1.25rem; border-top: 2px dashed var(--muted-foreground); }

.tag {
  flex: none;
  width: 1.25rem;
  border: 1px solid;
  border-radius: 1rem;
  font: 700 0.625rem/1.25 var(--font-sans);
  text-align: center;
  color: var(--good);
}

.seat {
  width: 0.75rem;
  height: 0.75rem;
  margin: 0 0.25rem;
  border: 2px solid;
  border-radius: 50%;
  background: currentColor;
}

.seat.hollow { background: none; }

/* A phone has room for a name and its verdict, one above the other. */
@media screen and (max-width: 40rem) {
  .board { --names: 7.75rem; }

  .member th .line {
    flex-direction: column;
    align-items: stretch;
    justify-content: center;
    gap: 0;
  }

  th .line { padding: 0 0.5rem; }
  .member .verdict { align-self: start; padding-block: 0; }
  .member th small, .hint { display: none; }
  .party b { font-size: 0.875rem; }
  .legend { padding: 0.5rem; font-size: 0.6875rem; }
}

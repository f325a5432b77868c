header { display: flex; align-items: start; justify-content: space-between; gap: 1rem; }
hgroup h2 { font-size: 1.625rem; }
hgroup p { margin: 0; font-weight: 600; color: var(--party); }

section { display: grid; justify-items: start; gap: 0.5rem; margin-top: 1.5rem; outline: none; }
section > :is(ul, form) { width: 100%; margin: 0; }
ul:empty { display: none; }
h3 { margin: 0; font-size: 1.125rem; }
p { margin: 0; }

li { gap: 0.25rem; }
li > div { flex: 1; min-width: 0; overflow-wrap: anywhere; }
li b { font-weight: 600; }
li small { display: block; white-space: normal; }

/* A pair's two buttons go under its name and votes, if they would squeeze those. */
li.paired { flex-wrap: wrap; }
li.paired > div { flex-basis: auto; }
.buttons { display: flex; gap: 0.25rem; margin-inline-start: auto; }

.rename { display: flex; flex-direction: row; gap: 0.5rem; }
.rename input { flex: 1; min-width: 0; }
.remove { margin-top: 0.5rem; color: var(--alarm); }

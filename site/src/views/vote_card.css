.vote-card {
  position: relative;
  display: grid;
  gap: 0.125rem;
  padding: 0.5rem 0.25rem;
  text-align: center;
  font-weight: 400;
}

.when {
  display: flex;
  justify-content: center;
  align-items: center;
  gap: 0.5rem;
  font-size: 0.8125rem;
}

time { font-weight: 700; font-variant-numeric: tabular-nums; }

.barred {
  display: inline-flex;
  align-items: center;
  gap: 0.2rem;
  font-size: 0.75rem;
  color: var(--muted-foreground);
  white-space: nowrap;
}

.title {
  display: grid;
  align-content: start;
  height: 2.3em;
  text-align: center;
  overflow: hidden;
  overflow-wrap: anywhere;
  font: 0.9375rem/1.15 var(--font-heading);
  color: var(--foreground);
}

[data-title]::before { content: attr(data-title); }

/* An unseen copy of the title makes .fitted as high as all of its lines. */
.measure { position: relative; }
.measure::before { visibility: hidden; }
.fitted { position: absolute; inset: 0; container-type: size; }

/* If those are more than two, the start gives up its second line, and the end comes into view. */
.title-start { display: block; height: 2lh; overflow: hidden; }

@container (height > 2.5em) {
  .title-start { height: 1lh; }
}

/* This line runs the other way from its text, so that it's cut at the start. */
.title-end {
  display: block;
  direction: rtl;
  overflow: hidden;
  white-space: nowrap;
  text-overflow: ellipsis;
}

.title-end:dir(rtl) { direction: ltr; }
.title-end > span { unicode-bidi: plaintext; }

/* The title's button covers the whole card. */
.title::after { content: ""; position: absolute; inset: 0; }
.title:hover { text-decoration: underline; }

.chamber { width: 100%; max-width: 7.25rem; margin: 0.25rem auto 0; }
circle { fill: var(--party); stroke: var(--party); transition: fill 0.3s, stroke 0.3s; }
circle.abstain { fill: var(--muted-foreground); stroke: var(--muted-foreground); }
circle.away { fill: transparent; }

.tally {
  display: flex;
  justify-content: center;
  white-space: nowrap;
  font-size: 1.125rem;
  font-weight: 700;
  font-variant-numeric: tabular-nums;
  color: var(--foreground);
}

.tally > :last-child::before { content: "–"; font-weight: 400; color: var(--muted-foreground); }
.tally small { font-size: 0.6875rem; font-weight: 400; color: var(--muted-foreground); }
.result { font-size: 0.8125rem; font-weight: 700; color: var(--foreground); }
.expected { font-size: 0.6875rem; color: var(--muted-foreground); }

.spare {
  justify-self: center;
  padding: 0 0.5rem;
  border-radius: 1rem;
  background: color-mix(in srgb, var(--good) 14%, var(--card));
  font-size: 0.75rem;
  font-weight: 600;
  line-height: 1.125rem;
  color: var(--good);
}

.spare.short { background: color-mix(in srgb, var(--alarm) 14%, var(--card)); color: var(--alarm); }

.upset { background: var(--alarm-tint); box-shadow: inset 0 3px var(--alarm); }
.upset .result, .upset .expected { color: var(--alarm); }

/* The cards stay in view, so in a short window they leave more room for the members. */
@media screen and (max-height: 48rem) {
  .chamber { max-width: 4.5rem; margin-top: 0; }
}

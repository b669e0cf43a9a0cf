/* The rows share their columns, so that every bar is drawn to the same width. */
ol, ul {
  display: grid;
  grid-template-columns: 2rem minmax(0, 1fr) 3.75rem minmax(3.5rem, auto) 5.125rem;
  column-gap: 0.625rem;
  margin: 0;
  padding: 0;
  list-style: none;
}

h2 { margin: 0.875rem 0 0.375rem; }

.result {
  position: relative;
  display: grid;
  grid-column: 1 / -1;
  grid-template-columns: subgrid;
  align-items: center;
  gap: 0.25rem 0.625rem;
  min-height: 3rem;
  margin: 0 0 0.1875rem;
  padding: 0.3125rem 0.625rem;
  border: 1px solid var(--border);
  border-radius: var(--radius);
  background: var(--card);
}

/* A row that's out of sight isn't laid out. So rows can't share columns, and line up only because
   every score is given the same width. */
.long .result {
  grid-template-columns: inherit;
  content-visibility: auto;
  contain-intrinsic-height: auto 2.25rem;
  overflow-clip-margin: 5px;
}

@media (prefers-reduced-motion: no-preference) {
  .sliding { transition: translate 280ms ease-out; }
}

.uncounted { background: var(--desk); }
.uncounted .place { color: var(--muted-foreground); font-weight: 400; }
.place { font-weight: 700; text-align: center; }
.standing { display: grid; line-height: 1.1; text-align: center; }
.move { font-size: 0.625rem; white-space: nowrap; }
.summary { display: grid; grid-template-columns: minmax(0, 1fr); gap: 0.25rem; }
.outcome { display: grid; justify-items: end; line-height: 1.2; }
.score { font: 600 0.875rem var(--font-mono); text-align: end; }
.tie { color: var(--muted-foreground); }

.heading { display: flex; align-items: center; gap: 0.375rem; }

.title {
  all: unset;
  overflow: hidden;
  font-size: 0.875rem;
  font-weight: 500;
  line-height: 1.25rem;
  text-overflow: ellipsis;
  white-space: nowrap;
  cursor: pointer;
}

.title::after { content: ""; position: absolute; inset: 0; border-radius: var(--radius); }
.title:focus-visible::after { outline: 2px solid var(--ring); outline-offset: 2px; }
.result:hover { border-color: var(--input); }

.result.selected {
  --pick: var(--pick-a);
  border-color: var(--pick);
  box-shadow: 0 0 0 1px var(--pick);
}

.result.selected:has(.pick-b) { --pick: var(--pick-b); }

.compare {
  position: relative;
  grid-column: -2;
  padding-inline: 0;
  color: var(--muted-foreground);
  font-size: 0.75rem;
}

.compare[aria-pressed=true] {
  border-color: var(--pick-b);
  background: var(--pick-b);
  color: var(--background);
}

/* These stay above the stretched title, so that their tooltips show. */
.grade, .tie { position: relative; cursor: help; }

.grade {
  border-radius: 1rem;
  font-size: 0.6875rem;
  font-weight: 600;
  line-height: 1.25rem;
  text-align: center;
}

.grade-3 { background: var(--gain); color: var(--card); }
.grade-2 { background: color-mix(in srgb, var(--gain) 14%, transparent); color: var(--gain); }
.grade-1 { background: color-mix(in srgb, var(--foreground) 8%, transparent); }
.grade-0 { background: color-mix(in srgb, var(--loss) 11%, transparent); color: var(--loss); }

.set-aside .result { padding-block: 0.5rem; }
.set-aside .result:not(.selected) { border: 1px dashed var(--loss); }
.offer { position: relative; font-size: inherit; }
.why { margin-inline-end: 0.5ch; }
.trouble { grid-column: 2 / -1; margin: 0; color: var(--muted-foreground); font-size: 0.8125rem; }
.why code { background: color-mix(in srgb, var(--loss) 10%, transparent); color: var(--loss); }

@container (max-width: 29rem) {
  ol, ul { grid-template-columns: 1.875rem 3.75rem minmax(0, 1fr) 5.125rem; }
  .summary { grid-column: 2 / -1; }
  .grade { grid-column: 2; }
  .outcome { align-content: center; min-height: 2.125rem; }
}

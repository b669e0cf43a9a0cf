header { display: flex; flex-wrap: wrap; align-items: center; gap: 0.375rem; }
hgroup { display: flex; flex: 1 1 17rem; align-items: baseline; gap: 0.5rem; min-width: 0; }
h2 { flex: none; margin: 0; font: 700 1rem var(--font-mono); }

hgroup p {
  margin: 0;
  overflow: hidden;
  font: 0.75rem var(--font-mono);
  text-overflow: ellipsis;
  white-space: nowrap;
}

/* The means are outside the list that scrolls, and keep a gutter so as to line up with it. */
.slider, .lanes, .scrub-panel > .lane { overflow-y: auto; scrollbar-gutter: stable; scrollbar-width: thin; }
.lanes { max-height: 28dvh; }

.slider, .lane {
  display: grid;
  grid-template-columns: min(8rem, 28%) minmax(0, 1fr) 2.5rem 3rem;
  align-items: center;
  column-gap: 0.75rem;
  text-align: end;
}

.slider { min-height: 1.75rem; color: var(--muted-foreground); }
.lane > b { text-align: start; }

.label { display: flex; flex-wrap: wrap; align-items: center; column-gap: 0.25rem; }

.name {
  all: unset;
  overflow: hidden;
  line-height: 1rem;
  text-align: start;
  text-overflow: ellipsis;
  white-space: nowrap;
  cursor: pointer;
}

.name:hover, .name:focus-visible { text-decoration: underline; }
.name[aria-pressed=true] { color: var(--primary-text); font-weight: 600; }

.lane:nth-child(odd) :global(svg) { background: var(--desk); }
.scrub-panel > .lane { font-weight: 700; }
.lanes + .lane { border-top: 1px solid var(--border); }

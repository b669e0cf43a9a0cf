@import "stet/look";

@palette { color: #3f4fc9; gray: cool }

:root {
  --radius: 7px;
  --desk: color-mix(in srgb, var(--foreground) 3.5%, var(--background));
  --gain: light-dark(#0f7548, #55d49a);
  --loss: light-dark(#bd2a3a, #ff8b94);
  font-variant-numeric: tabular-nums;
}

.workpad { display: grid; grid-template: auto minmax(0, 1fr) / minmax(0, 1fr); height: 100dvh; }

.formula-side, .results-side {
  display: flex;
  flex-direction: column;
  gap: 0.75rem;
  min-height: 100%;
  padding: 0.75rem 1rem;
}

.results-side { background: var(--desk); }

.caption {
  color: var(--muted-foreground);
  font-size: 0.6875rem;
  font-weight: 600;
  letter-spacing: 0.06em;
  text-transform: uppercase;
}

@import "stet/look";

@palette { color: #3f4fc9; gray: cool }

:root {
  --radius: 7px;
  --desk: color-mix(in srgb, var(--foreground) 3.5%, var(--background));
  --gain: light-dark(#0f7548, #55d49a);
  --loss: light-dark(#bd2a3a, #ff8b94);
  --pick-a: light-dark(#2d4ee0, #93a9ff);
  --pick-b: light-dark(#ad5300, #ffb55e);
  font-variant-numeric: tabular-nums;
}

.workpad { display: grid; grid-template: auto minmax(0, 1fr) / minmax(0, 1fr); height: 100dvh; }

@media (max-width: 900px) {
  .workpad { height: auto; }
}

.column {
  display: flex;
  flex-direction: column;
  gap: 0.75rem;
  min-height: 100%;
  padding: 0.75rem 1rem;
}

.desk { background: var(--desk); }

/* A panel that stays at the foot of its column, for scrubbing or Tune all. */
.dock {
  position: sticky;
  bottom: 0;
  z-index: 1;
  margin: auto -1rem -0.75rem;
  padding: 0.5rem 1rem;
  border-top: 1px solid var(--border);
  background: var(--card);
  box-shadow: 0 -6px 16px rgb(0 0 0 / 7%);
  font-size: 0.8125rem;
}

.toolbar {
  display: flex;
  flex-wrap: wrap;
  align-items: center;
  gap: 0.125rem;
  margin-block: -0.25rem -0.5rem;
}

.toolbar > .caption { margin: 0 auto 0 0; }

.caption {
  color: var(--muted-foreground);
  font-size: 0.6875rem;
  font-weight: 600;
  letter-spacing: 0.06em;
  text-transform: uppercase;
}

.gain { color: var(--gain); }
.loss { color: var(--loss); }
.stale { opacity: 0.55; }

/* A selected result has the same letter and color wherever it appears. */
.pick-a { --pick: var(--pick-a); }
.pick-b { --pick: var(--pick-b); }

.letter {
  flex: none;
  width: 1.25rem;
  border-radius: 50%;
  background: var(--pick);
  color: var(--background);
  font: 700 0.6875rem / 1.25rem var(--font-sans);
  text-align: center;
  text-transform: uppercase;
}

/* So has each term. term_colors.stet says how many colors there are. */
.term-0 { --term: #6ea8e6; }
.term-1 { --term: #62c6bd; }
.term-2 { --term: #a5ce62; }
.term-3 { --term: #f0c24f; }
.term-4 { --term: #b99be8; }
.term-5 { --term: #f08a86; }
.term-6 { --term: #c9a384; }
.term-7 { --term: #e79cd0; }

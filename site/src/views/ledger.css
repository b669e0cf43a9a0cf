h2 { display: flex; align-items: center; gap: 0.5rem; margin: 0 0 0.375rem; font-size: 0.9375rem; }
ol { margin: 0.5rem 0 0; padding: 0; list-style: none; }

.line {
  display: flex;
  flex-wrap: wrap;
  align-items: end;
  gap: 0 0.625rem;
  margin: 0 -0.5rem;
  padding: 0.1875rem 0.5rem;
  border-top: 1px solid var(--border);
  line-height: 1.625rem;
}

.signed { display: flex; align-items: end; gap: 0.625rem; max-width: 100%; }
.failing { background: color-mix(in srgb, var(--loss) 7%, transparent); }

/* Every term keeps room for this line, so that its coming and going can't move a constant. */
li.line { position: relative; padding-bottom: 0.9375rem; }

.rounding {
  position: absolute;
  inset-inline-start: 2.375rem;
  bottom: 0.0625rem;
  color: var(--muted-foreground);
  font-size: 0.6875rem;
  line-height: 0.875rem;
  white-space: nowrap;
}

/* The sign runs down the side of its term, which may take several lines. */
.sign { display: grid; flex: 0 0 1.125rem; align-self: stretch; place-items: center; }

li .sign {
  border-inline-start: 4px solid var(--term);
  border-radius: 4px;
  background: color-mix(in srgb, var(--term) 28%, transparent);
  font-weight: 700;
}

.sum {
  position: sticky;
  bottom: 0;
  border-top: 2px solid var(--foreground);
  background: var(--background);
}

.amounts {
  position: relative;
  display: flex;
  margin-inline-start: auto;
  gap: 1ch;
  font-family: var(--font-mono);
  font-size: 0.8125rem;
}

.share, .total { min-width: 7ch; text-align: end; }
.share:not(.loss), .total:not(.loss) { color: var(--pick); }

/* A comparison draws a bar above the figures. */
.with-tug { margin-top: 1rem; }

.hint {
  margin-inline-start: auto;
  color: var(--muted-foreground);
  font-size: 0.75rem;
  font-weight: 400;
  letter-spacing: 0;
}

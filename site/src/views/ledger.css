.ledger { container-type: inline-size; }
h2 { display: flex; align-items: center; gap: 0.5rem; margin: 0 0 0.375rem; font-size: 0.9375rem; }
ol { margin: 0.5rem 0 0; padding: 0; list-style: none; }

.line {
  display: grid;
  grid-template-columns: 1.25rem minmax(0, 1fr) auto;
  align-items: end;
  gap: 0 0.625rem;
  margin: 0 -0.5rem;
  padding: 0.1875rem 0.5rem;
  border-top: 1px solid var(--border);
  line-height: 1.625rem;
}

.failing { background: color-mix(in srgb, var(--loss) 7%, transparent); }

.sign { margin-bottom: 3px; border-radius: 4px; font-weight: 700; line-height: 1.25rem; text-align: center; }
li .sign { background: var(--term); color: #14161c; }

.sum { position: sticky; bottom: 0; border-top: 2px solid var(--foreground); background: var(--background); }

.amounts { position: relative; display: flex; justify-content: end; gap: 1ch; font-family: var(--font-mono); font-size: 0.8125rem; }
.share, .total { min-width: 7ch; text-align: end; }
.share:not(.loss), .total:not(.loss) { color: var(--pick); }

/* Three figures leave no room for the term beside them, so they go under it. */
@container (max-width: 32rem) {
  .amounts:has(> :nth-child(2)) { grid-column: 2 / -1; justify-self: end; }
  li .amounts:has(> :nth-child(2)) { margin-top: 1rem; }
}

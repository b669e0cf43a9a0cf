header {
  display: flex;
  flex-wrap: wrap;
  align-items: center;
  gap: 0.25rem 1rem;
  padding: 0.375rem 1rem;
  border-bottom: 1px solid var(--border);
}

h1 { display: flex; align-items: center; gap: 0.5rem; margin: 0 auto 0 0; font-size: 1.0625rem; }
h1 :global(svg) { color: var(--primary-text); }
.overall { display: flex; align-items: baseline; gap: 0.5rem; margin: 0; font-size: 0.8125rem; }
.mean { font-size: 1.5rem; line-height: 1.75rem; }
.against { min-width: 7.25rem; }

/* A mean always takes the same room, so that its counts can't move a constant during a drag. */
.summary { width: min(21.5rem, 100%); }
.summary.alone { width: min(25rem, 100%); }

.tally {
  display: flex;
  gap: 0.5ch;
  height: 1.25rem;
  margin: 0;
  font-size: 0.75rem;
  line-height: 1.25rem;
  white-space: nowrap;
}

.worst {
  display: block;
  flex: 0 1 auto;
  min-width: 0;
  overflow: hidden;
  font: inherit;
  text-overflow: ellipsis;
  white-space: nowrap;
}

.row { --gap: 0.25rem; }

header {
  display: flex;
  flex-wrap: wrap;
  align-items: center;
  gap: 0.375rem 1rem;
  padding: 0.5rem 1rem;
  border-bottom: 1px solid var(--border);
}

h1 { display: flex; align-items: center; gap: 0.5rem; margin: 0 auto 0 0; font-size: 1.0625rem; }
h1 :global(svg) { color: var(--primary-text); }
.overall { display: flex; align-items: baseline; gap: 0.5rem; margin: 0; font-size: 0.8125rem; }
.mean { font-size: 1.5rem; }
.against { min-width: 7.25rem; }
.row { --gap: 0.25rem; }

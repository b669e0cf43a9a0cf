.dock { outline: none; }
header { display: flex; align-items: center; gap: 0.375rem; }
h2 { margin: 0 auto 0 0; font-size: 1rem; }
.news :global(p) { margin: 0.25rem 0; }

.progress { display: flex; align-items: center; gap: 0.75rem; margin-bottom: 0.25rem; font: inherit; }
progress { flex: 1; min-width: 0; }

.ticks {
  display: grid;
  grid-template-columns: repeat(auto-fill, minmax(min(18rem, 100%), 1fr));
  column-gap: 0.75rem;
  max-height: 36dvh;
  margin-inline: -0.25rem;
  padding-inline: 0.25rem;
  overflow-y: auto;
}

.ticks label { display: flex; align-items: center; gap: 0.5rem; margin: 0; padding-block: 0.25rem; }
.ticks input { flex: none; margin: 0; }
.ticks b { flex: none; min-width: 3ch; font: 700 0.8125rem var(--font-mono); }

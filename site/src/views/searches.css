.searches {
  display: grid;
  grid-template-columns: minmax(0, 1fr);
  gap: 0.75rem;
  container-type: inline-size;
}

.searches :global([role=tablist]) {
  display: grid;
  grid-template-columns: repeat(auto-fit, minmax(5.75rem, 1fr));
  grid-auto-rows: max-content;
  gap: 0.375rem;
  max-height: 10.5rem;
  margin: -2px;
  padding: 2px;
  border: 0;
  box-shadow: none;
  overflow: auto;
}

.searches :global([role=tab]) {
  display: flex;
  flex-direction: column;
  align-items: stretch;
  justify-content: space-between;
  gap: 0.25rem;
  height: auto;
  margin: 0;
  padding: 0.4375rem;
  border: 1px solid var(--border);
  border-radius: var(--radius);
  background: var(--card);
  box-shadow: none;
  text-align: start;
  white-space: normal;
}

.searches :global([role=tab][aria-selected=true]) {
  border-color: var(--primary);
  box-shadow: 0 0 0 1px var(--primary);
}

.searches :global([role=tabpanel]) { margin: 0; padding: 0; }

.query { flex: 1; font-size: 0.75rem; line-height: 1.2; overflow-wrap: anywhere; }

.figures {
  font-size: 0.6875rem;
  display: flex;
  flex-wrap: wrap;
  align-items: baseline;
  justify-content: space-between;
}

.quality { color: var(--foreground); font-size: 0.9375rem; }

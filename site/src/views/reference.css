.reference { width: min(36rem, 100vw); max-width: none; font-size: 0.8125rem; }
header { display: flex; align-items: center; justify-content: space-between; }
h2 { margin: 0; }
h3 { margin: 1rem 0 0.375rem; }
dl { display: grid; grid-template-columns: min(13rem, 42%) 1fr; gap: 0.25rem 0.75rem; margin: 0; }

dt {
  color: var(--primary-text);
  font: 0.75rem / 1.25rem var(--font-mono);
  overflow-wrap: anywhere;
}

dd, ul { margin: 0; }

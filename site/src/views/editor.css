.editor { --code-max-height: 16rem; }

#mistake { margin: 0; color: var(--loss); font-size: 0.8125rem; line-height: 1.5rem; }
#mistake:not(:empty) { margin-top: 0.375rem; }

.feature-buttons { display: flex; flex-wrap: wrap; gap: 0.25rem; margin-top: 0.375rem; }

.feature-buttons button {
  width: auto;
  padding: 0 0.5rem;
  border-radius: 1rem;
  background: var(--desk);
  color: var(--muted-foreground);
  font-size: 0.75rem;
  line-height: 1.5rem;
}

.feature-buttons button:hover { background: var(--selected); color: var(--primary-text); }

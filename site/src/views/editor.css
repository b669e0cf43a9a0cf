.editor { --code-max-height: 16rem; }

#mistake { margin: 0; color: var(--loss); font-size: 0.875rem; }
#mistake:not(:empty) { margin-top: 0.5rem; }

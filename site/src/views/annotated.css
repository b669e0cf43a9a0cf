.annotated { min-width: 0; padding: 2px; overflow-x: auto; font: 0.875rem var(--font-mono); }

/* Only a term's outermost part wraps, since brackets that break further in can't be followed. */
.pieces { text-align: center; white-space: nowrap; }
.annotated > .pieces > .part > .pieces { text-align: start; white-space: normal; }
.annotated > .pieces > .part > .pieces > .part { margin-top: 2px; }
.pieces > * { display: inline-block; }
.pieces > :global(:not(:last-child)) { margin-inline-end: 0.6ch; }
.words { color: var(--muted-foreground); line-height: 1.375rem; white-space: nowrap; }
.feature .words { color: var(--foreground); }

/* A bracket under each value shows how much of the formula it covers. */
.values {
  position: relative;
  display: flex;
  justify-content: center;
  gap: 0.5ch;
  padding-bottom: 3px;
}

.values::after {
  content: "";
  position: absolute;
  inset: auto 0 -1px;
  height: 4px;
  border: 1px solid color-mix(in srgb, var(--foreground) 26%, transparent);
  border-bottom: 0;
  border-radius: 3px 3px 0 0;
}

.value {
  padding-inline: 0.25ch;
  border-radius: 3px;
  color: var(--pick);
  font-size: 0.75rem;
  font-weight: 600;
  line-height: 0.9375rem;
  white-space: nowrap;
}

.shared { color: var(--muted-foreground); font-weight: 400; }
.failed { color: var(--loss); font-style: italic; font-weight: 400; }

.origin {
  background: color-mix(in srgb, var(--loss) 14%, transparent);
  font-style: normal;
  font-weight: 700;
}

.unused {
  background: none;
  color: var(--muted-foreground);
  font-weight: 400;
  text-decoration: line-through;
}

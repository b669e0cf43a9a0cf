.row { --gap: 0.25rem; }
button { padding-inline: 0.5rem; box-shadow: inset 0 0 0 1px var(--border); font-size: 0.75rem; }
p { margin: 0.25rem 0 0; font-size: 0.75rem; line-height: 1.3; }

.held-out {
  flex: none;
  width: fit-content;
  padding-inline: 0.3125rem;
  border: 1px dashed currentColor;
  border-radius: 1rem;
  color: var(--primary-text);
  font-size: 0.625rem;
  font-weight: 600;
  line-height: 0.875rem;
  white-space: nowrap;
}

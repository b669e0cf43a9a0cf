.constant {
  display: inline-block;
  padding-inline: 0.5ch;
  border: 1px solid color-mix(in srgb, var(--foreground) 28%, transparent);
  border-bottom-width: 2px;
  border-radius: 5px;
  background: var(--card);
  font-weight: 600;
  line-height: 1.1875rem;
  cursor: ew-resize;
  touch-action: pan-y;
  user-select: none;
}

.constant:hover { border-color: var(--foreground); }
.open { border-color: var(--foreground); background: var(--foreground); color: var(--background); }
.constant[aria-disabled=true] { cursor: not-allowed; }

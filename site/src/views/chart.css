svg {
  width: 100%;
  height: clamp(1.25rem, 3.6dvh, 2.75rem);
  cursor: ew-resize;
  touch-action: pan-y;
  user-select: none;
}

polygon { fill: currentColor; opacity: 0.7; }
.axes { stroke: var(--input); stroke-width: 0.5px; vector-effect: non-scaling-stroke; }
line { stroke: var(--foreground); stroke-width: 1.5px; vector-effect: non-scaling-stroke; }

.bar { width: 100%; height: 0.625rem; overflow: visible; }

rect {
  fill: var(--term);
  stroke: var(--card);
  stroke-width: 0.5px;
  vector-effect: non-scaling-stroke;
}

line { stroke: var(--foreground); vector-effect: non-scaling-stroke; }

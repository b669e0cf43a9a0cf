.explanation {
  margin: 0;
  padding: 0.5rem 0.75rem;
  border-radius: var(--radius);
  background: var(--desk);
  font-size: 0.875rem;
}

.name { color: var(--pick); }

code {
  display: inline-block;
  max-width: 95%;
  overflow: hidden;
  text-overflow: ellipsis;
  vertical-align: middle;
  white-space: nowrap;
  padding-block: 0;
  background: color-mix(in srgb, var(--term) 32%, transparent);
}

.advantage {
  min-width: 10ch;
  color: var(--pick, var(--muted-foreground));
  font-weight: 700;
  text-align: end;
  white-space: nowrap;
}

.tug { position: absolute; bottom: 100%; width: 100%; height: 1rem; }
.tug rect { fill: var(--pick); }

.tug path {
  stroke: color-mix(in srgb, var(--foreground) 14%, transparent);
  vector-effect: non-scaling-stroke;
}

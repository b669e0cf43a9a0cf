.fall { font-weight: 700; }
.outlook { display: flex; flex-wrap: wrap; gap: 0 0.625rem; margin: 0.125rem 0; }
.name { min-width: 5.75rem; }

.proposed {
  max-height: 24dvh;
  margin: 0.375rem 0 0;
  padding: 0.375rem 0 0;
  border-top: 1px solid var(--border);
  overflow-y: auto;
  list-style: none;
}

li { display: flex; align-items: baseline; gap: 0.5rem; margin: 0; }
li b { flex: none; min-width: 11ch; font-family: var(--font-mono); }

.in-term { color: var(--muted-foreground); font: 0.75rem var(--font-mono); overflow-wrap: anywhere; }
mark { padding: 0; background: var(--selected); color: var(--foreground); font-weight: 700; }

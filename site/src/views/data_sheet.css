.data-sheet { width: min(78rem, 96vw); max-width: none; font-size: 0.875rem; }
header { display: flex; align-items: center; justify-content: space-between; }
h2 { margin: 0; }

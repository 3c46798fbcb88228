form { display: grid; grid-template-columns: repeat(2, minmax(0, 1fr)); gap: 0.75rem }
h2, p, footer, .whole { grid-column: 1 / -1 }
input, select { width: 100%; min-width: 0 }
.remove { margin-inline-end: auto; color: var(--destructive) }

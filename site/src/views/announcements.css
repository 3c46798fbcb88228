ul { display: grid; gap: 0.5rem; margin: 0; padding: 0; list-style: none; outline: none }

li {
  display: grid;
  grid-template-columns: minmax(0, 1fr) auto;
  align-items: center;
  gap: 0.1rem 0.75rem;
  margin: 0;
  padding: 0.6rem 0.75rem;
  border: 1px solid var(--border);
  border-radius: 8px;
  overflow-wrap: anywhere;
}

li p { grid-column: 1 }
li button { grid-area: 1 / 2 / 3 }
small { color: var(--muted-foreground); font-weight: 600 }
del { color: var(--muted-foreground) }

.draft { border-color: transparent; background: var(--selected) }
.draft button { border: 1px solid var(--gifts); background: var(--card) }
.draft small { color: var(--primary-text) }
.held { border: 1px dashed var(--input) }
.held small { color: var(--warning) }
.overtaken { border-color: transparent; background: var(--destructive-soft) }
.overtaken small { color: var(--destructive) }

.outcome p { display: flex; justify-content: space-between; gap: 1rem }
small { color: var(--muted-foreground) }
.bar { display: flex; gap: 2px; height: 0.9rem; margin-top: 0.2rem }
.bar div { border-radius: 3px }
.given { background: var(--gifts) }
.matched { background: var(--match) }

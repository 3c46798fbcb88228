ul { margin: 0; padding: 0; list-style: none }
small { display: block; color: var(--muted-foreground) }
.drills { display: grid; grid-template-columns: 1fr 1fr; gap: 0.5rem }
.drill { display: block; padding: 0.6rem 0.75rem; border: 1px solid var(--border); border-radius: 8px; text-align: start }
.drill:hover:enabled { border-color: var(--destructive); background: var(--destructive-soft) }
.drill:disabled { opacity: 0.55 }
.drill strong { color: var(--destructive) }
.drill .stake { color: var(--foreground) }
.failure { margin: 0; padding-block: 0.45rem; border-top: 1px solid var(--border) }

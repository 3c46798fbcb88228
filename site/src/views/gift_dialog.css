strong { color: var(--sponsor) }
footer { display: flex; justify-content: end; gap: 0.5rem }

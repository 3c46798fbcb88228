strong { color: var(--sponsor) }
small { white-space: normal }
footer { display: flex; justify-content: end; gap: 0.5rem }

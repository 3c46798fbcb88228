section.desk { grid-template-rows: auto minmax(0, 1fr); gap: 0; padding-top: 0.5rem }
.job { display: grid; grid-template-columns: minmax(0, 1fr); align-content: start; gap: 0.75rem; padding-top: 0.75rem }

.count { min-width: 1.25rem; border-radius: 1rem; background: var(--gifts); color: var(--card); font-size: 0.75rem; line-height: 1.25rem; text-align: center }
.count.urgent { background: var(--destructive) }

/* Beside the offers, the desk takes the height that they leave it, so the page below stays still. */
@media (width >= 60rem) {
  .job { min-height: 20rem; margin-inline: -0.5rem; padding-inline: 0.5rem; overflow-y: auto; contain: size }
}

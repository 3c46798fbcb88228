.totals { display: grid; grid-template-columns: 1.25fr 1fr 1fr 1.25fr; gap: 0.75rem 0; margin: 0 }
.totals > div { padding-inline: 1.25rem }
.totals > div + div { border-inline-start: 1px solid color-mix(in srgb, var(--foreground) 14%, transparent) }
dt, dd { margin: 0; color: var(--muted-foreground) }
dt { font-weight: 600 }
dt + dd { color: var(--foreground); font-size: clamp(1.35rem, 2.4vw, 2rem); font-weight: 650; line-height: 1.2 }
.briefing { grid-column: 1 / -2 }
.briefing dt + dd { font-family: var(--font-heading) }
.office { display: flex; align-items: center; gap: 0.6rem; margin-top: 0.5rem }
.open { border: 1px solid var(--primary-text); background: var(--card); color: var(--primary-text) }
.raised dt + dd { color: var(--gifts) }
.unused dt + dd { color: var(--warning) }

@media (width < 52rem) {
  .totals { grid-template-columns: 1fr 1fr }
  .totals > div { padding-inline: 0.75rem }
  .totals > div:nth-child(odd), .totals > .briefing + div { border: 0 }
  .briefing, .briefing + div { grid-column: 1 / -1 }
}

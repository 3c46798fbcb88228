section.panel { container-type: inline-size; padding-bottom: 0.25rem }
ul { margin: 0; padding: 0; list-style: none }
small { display: block; color: var(--muted-foreground) }

.offer {
  display: grid;
  grid-template: "terms progress verdict actions" / minmax(0, 1.3fr) minmax(0, 1fr) 13rem 4.25rem;
  align-items: center;
  gap: 0.5rem 1.25rem;
  min-height: 3.6rem;
  padding-block: 0.5rem;
  border-top: 1px solid var(--border);
}

.terms { grid-area: terms; overflow-wrap: anywhere }
.progress { grid-area: progress }
.verdict { grid-area: verdict }
.actions { grid-area: actions; display: flex; justify-content: end }

h3 { display: inline; margin-inline-end: 0.5rem; color: var(--sponsor) }

.add { margin-block: -0.25rem }
.revise { margin-inline-start: 0.5rem; font-size: 0.75rem }

.hours {
  padding: 0.1rem 0.45rem;
  border-radius: 1rem;
  background: var(--secondary);
  color: var(--muted-foreground);
  font-size: 0.75rem;
  white-space: nowrap;
}

.hours.open { background: var(--sponsor); color: var(--card) }
.progress p { display: flex; align-items: baseline; justify-content: space-between; gap: 0.5rem; white-space: nowrap }

.meter {
  position: relative;
  height: 0.6rem;
  margin-top: 0.25rem;
  overflow: hidden;
  border-radius: 1rem;
  background: var(--accent);
}

.meter div { position: absolute; inset-block: 0; transition: width 250ms linear }
.confirmed { background: var(--sponsor) }
.pending { background: repeating-linear-gradient(135deg, var(--sponsor) 0 2px, transparent 2px 4px) }

@container (width < 54rem) {
  .offer { grid-template: "terms progress actions" "terms verdict actions" / minmax(0, 1fr) minmax(0, 1.5fr) 4.25rem; gap: 0.2rem 0.75rem }
  .verdict { display: flex; flex-wrap: wrap; align-items: baseline; justify-content: space-between; gap: 0 0.5rem }
}

@container (width < 32rem) {
  .verdict { display: block }
  .offer { grid-template: "terms terms" "progress progress" "verdict actions" / minmax(0, 1fr) auto; padding-block: 0.75rem }
}

main {
  display: grid;
  grid-template-columns: minmax(0, 1fr);
  gap: 1rem;
  max-width: 100rem;
  margin-inline: auto;
  padding: 1rem clamp(0.5rem, 2vw, 1.5rem) 3rem;
}

.console { display: grid; grid-template-columns: minmax(0, 1fr) 26rem; gap: 1rem }
.console > div { display: grid; grid-template-rows: auto 1fr; grid-template-columns: minmax(0, 1fr); gap: 1rem }

@media (width < 60rem) {
  .console { grid-template-columns: minmax(0, 1fr) }
  .console > div { display: contents }

  /* The desk comes straight after the timeline that it changes. */
  .console :global(.offers) { order: 1 }
}

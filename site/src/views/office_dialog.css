/* The padding keeps a field that takes the focus from hiding under the footer. */
.office-dialog { width: 46rem; max-width: calc(100vw - 1rem); padding-bottom: 0; scroll-padding-bottom: 10rem }
.office-dialog > * { grid-template-columns: minmax(0, 1fr) }

.groups :global(table) { table-layout: fixed; width: 100% }
.groups :global(th) { white-space: normal }
.groups :global(td) { vertical-align: baseline; padding-block: 0.4rem }
.groups :global(tr:hover) { --row-background: transparent }

.entry { display: grid; grid-template-columns: minmax(0, 1fr); gap: 0.2rem }
.entry input { width: 100%; min-width: 0 }
.entry small { white-space: normal }

.others { display: flex; flex-wrap: wrap; align-items: end; justify-content: space-between; gap: 0.75rem }
.others > div { width: 10.5rem }

/* What the figures come to stays in view while a phone scrolls through them. */
footer {
  position: sticky;
  bottom: 0;
  display: flex;
  flex-wrap: wrap;
  align-items: center;
  justify-content: end;
  gap: 0.5rem;
  padding-block: 0.75rem 1.25rem;
  background: var(--popover);
}

.summary { flex: 1 1 20rem; font-weight: 600 }

@media (height < 30rem) {
  footer { position: static }
}

/* Each group is a card here, with its three figures side by side under their labels. */
@media (width < 40rem) {
  .groups :global(tbody tr) { display: grid; grid-template-columns: repeat(3, minmax(0, 1fr)); gap: 0.2rem 0.5rem }
  .groups :global(tr::before), .groups :global(tr::after) { display: none }
  .groups :global(td) { padding-block: 0 }
  .groups :global(td:first-child) { grid-column: 1 / -1 }
  .groups :global(td + td) { display: grid; grid-row: span 2; grid-template: subgrid / minmax(0, 1fr); align-items: start }
  .groups :global(td + td::before) { align-self: end; white-space: normal }
  .entry input, footer button { min-height: 2.75rem }
  .entry input { font-size: 16px }
  footer button { flex: 1 }
}

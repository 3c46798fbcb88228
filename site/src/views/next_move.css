section.next-move {
  gap: 0.35rem;
  min-height: 7.5rem;
  border-color: color-mix(in srgb, var(--match) 45%, var(--card));
  background: color-mix(in srgb, var(--match) 13%, var(--card));
}

h2 { display: flex; align-items: center; gap: 0.35rem; color: var(--warning); font: 600 0.85rem var(--font-sans) }
div { display: flex; align-items: start; justify-content: space-between; gap: 1rem }
p { overflow-wrap: anywhere }
strong { display: block; font-size: 1.05rem }
button { flex: none }

@import "stet/look";

@palette { color: #0f6b5c; gray: warm }

:root {
  --font-size: 14px;
  --font-heading: "Iowan Old Style", "Palatino Linotype", Charter, Georgia, serif;
  --paper: light-dark(#f5f2ea, #121514);
  --gifts: light-dark(#14796a, #45bba6);
  --match: light-dark(#d99a1c, #efb948);
}

html, body { background: var(--paper); font-variant-numeric: tabular-nums }
h1, h2, h3, p { margin: 0 }
h2 { font-family: var(--font-heading); font-size: 1.3rem; letter-spacing: 0 }
h3 { font-family: var(--font-sans); font-size: 1em }

/* Each offer keeps one color wherever it's drawn. */
.sponsor-0 { --sponsor: light-dark(#3568b8, #7ea8ee) }
.sponsor-1 { --sponsor: light-dark(#b83d72, #ee86b2) }
.sponsor-2 { --sponsor: light-dark(#0b7a96, #55c3df) }
.sponsor-3 { --sponsor: light-dark(#7350b8, #b39af0) }
.sponsor-4 { --sponsor: light-dark(#b4531a, #f29b62) }
.sponsor-5 { --sponsor: light-dark(#55791c, #a4cc63) }
.sponsor-6 { --sponsor: light-dark(#80604a, #c9a891) }
.sponsor-7 { --sponsor: light-dark(#566478, #a3b1c6) }

.panel {
  display: grid;
  grid-template-columns: minmax(0, 1fr);
  align-content: start;
  gap: 0.75rem;
  padding: 1rem 1.25rem;
  border: 1px solid var(--border);
  border-radius: 12px;
  background: var(--card);
}

.panel > header {
  display: flex;
  flex-wrap: wrap;
  align-items: center;
  justify-content: space-between;
  gap: 0.25rem 1rem;
}

/* The top bar and the debrief are dark in both themes. */
.evergreen {
  background: #0e302b;
  color: #f7f3e8;
  --secondary: #1b463f;
  --accent: #27574f;
  --muted-foreground: #b5cbc5;
  --popover: #0e302b;
}

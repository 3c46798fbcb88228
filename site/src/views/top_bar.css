header {
  position: sticky;
  top: 0;
  z-index: 10;
  display: flex;
  flex-wrap: wrap;
  align-items: center;
  gap: 0.5rem 1.25rem;
  padding: 0.6rem clamp(0.75rem, 2vw, 1.5rem);
}

h1 { display: flex; align-items: center; gap: 0.5rem; margin-inline-end: auto; font-size: 1.4rem }
h1 :global(svg) { color: #efb948 }

[role="timer"] { font-size: 1.5rem; font-weight: 600; white-space: nowrap }

[role="timer"]::before {
  content: "";
  display: inline-block;
  width: 0.55rem;
  height: 0.55rem;
  margin-inline-end: 0.5rem;
  border-radius: 50%;
  background: #5c7872;
  vertical-align: middle;
}

.running::before { background: #ff7a66; box-shadow: 0 0 0 4px #ff7a6633 }
.controls { display: flex; align-items: center; gap: 0.35rem }
.play { min-width: 8.5rem; border-color: transparent; background: #efb948; color: #241a03; font-weight: 600 }
.play:hover:enabled { background: #f8cd72 }

@media (width < 52rem) {
  header { column-gap: 0.5rem }
  h1, [role="timer"] { font-size: 1rem }
  .controls { order: 1; flex-basis: 100% }
  .play { flex: 1; min-width: 0 }
}

/* "Start the day" is the longest label, and has to fit a small phone too. */
@media (width < 24.5rem) {
  .controls { gap: 0.15rem }
  .play, .segmented button { padding-inline: 0.45rem }
}

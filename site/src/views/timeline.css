.given { --ink: var(--gifts) }
.matched { --ink: var(--match) }
.pending { --ink: color-mix(in srgb, var(--gifts) 42%, var(--card)) }
.failed { --ink: light-dark(#d6453a, #f2796e) }
.expected { --ink: color-mix(in srgb, var(--foreground) 14%, var(--card)) }

.office { margin-block: -0.25rem; margin-inline-end: auto }
.legend { display: flex; flex-wrap: wrap; gap: 0 0.8rem; margin: 0; padding: 0; list-style: none }
.legend li { margin: 0 }
.legend, .scale, .axis { color: var(--muted-foreground); font-size: 0.75rem }

.legend li::before {
  content: "";
  display: inline-block;
  width: 0.6rem;
  height: 0.6rem;
  margin-inline-end: 0.3rem;
  border-radius: 2px;
  background: var(--ink);
}

.plots { position: relative; display: grid; grid-template-columns: minmax(0, 1fr); gap: 0.4rem }
.plot { position: relative; border-bottom: 1px solid var(--border) }
.scale { position: absolute; z-index: 1; left: 0.25rem; display: grid; padding-inline: 0.25rem; border-radius: 4px; background: color-mix(in srgb, var(--card) 88%, transparent) }
.scale strong { color: var(--foreground); font-size: 0.875rem }
.plot > svg { display: block; width: 100%; height: 6rem; overflow: visible }
.pace > svg { height: 3.75rem; margin-top: 1.1rem; shape-rendering: crispEdges }

polygon, rect { fill: var(--ink) }
polygon.expected { opacity: 0.4 }
polyline { fill: none; stroke: var(--muted-foreground); stroke-width: 1.5; stroke-dasharray: 4 4; vector-effect: non-scaling-stroke }

.flags { position: relative; z-index: 1; height: 1.3rem; margin-block: -0.2rem; overflow-x: clip }
.flags > div { position: absolute; display: flex }

.flag {
  display: grid;
  place-items: center;
  width: 1.3rem;
  height: 1.3rem;
  margin-right: -0.5rem;
  border: 1px solid var(--gifts);
  border-radius: 0 50% 50%;
  background: var(--card);
  color: var(--gifts);
}

.flag :global(svg) { width: 0.75rem; height: 0.75rem }
.flag.sent { border-color: var(--card); background: var(--gifts); color: var(--card) }

.lanes { display: grid; grid-template-columns: minmax(0, 1fr); gap: 2px; overflow: hidden }

.lane {
  position: relative;
  height: 1rem;
  border-radius: 3px;
  background: color-mix(in srgb, var(--sponsor) 18%, var(--card));
  color: var(--sponsor);
  font-size: 0.7rem;
  font-weight: 600;
  line-height: 1rem;
  transition: width 300ms;
}

.lane span { position: absolute; padding-inline: 0.4rem; white-space: nowrap }
.lane .inside { max-width: 100%; overflow: hidden; text-overflow: ellipsis }
.lane .before { right: 100% }
.lane .after { left: 100% }
.lane.open { background: var(--sponsor) }
.lane.open .inside { color: var(--card) }

.axis { position: relative; height: 1rem }
.axis span { position: absolute; translate: -50%; white-space: nowrap }
.axis span:first-child { translate: 0 }
.axis span:last-child { translate: -100% }
.now { position: absolute; inset-block: 0 1.2rem; width: 1px; background: var(--foreground) }

@media (width < 40rem) {
  .axis span:nth-child(even) { display: none }
}

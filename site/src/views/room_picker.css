.picker { width: min(54rem, 100vw - 1.5rem); max-width: none }

header { display: flex; flex-wrap: nowrap; align-items: center; gap: 0.75rem }
h2, h3 { margin: 0; font-family: var(--font-heading) }
h2 { flex: none; font-size: 1.5rem }
h3 { margin: 1.25rem 0 0.6rem; font-size: 1.15rem }
header p { margin: 0 auto 0 0; color: var(--muted-foreground); font-size: 0.9rem }

.house, .others { display: grid; gap: 0.6rem }
.house { grid-template-columns: repeat(auto-fill, minmax(7.4rem, 1fr)) }
.others { grid-template-columns: repeat(auto-fit, minmax(9rem, 1fr)) }

.tile {
  position: relative;
  display: grid;
  justify-items: center;
  align-content: start;
  gap: 0.45rem;
  padding: 0.7rem 0.4rem;
  border: 1px solid var(--border);
  border-radius: var(--radius);
  background: var(--background);
  color: var(--foreground);
  font-size: 0.82rem;
  text-align: center;
  text-decoration: none;
}

.tile:hover { background: var(--muted) }
.tile[aria-current] { border-color: var(--fur) }
.others .tile > :global(svg) { width: 1.5rem; height: 1.5rem; color: var(--fur) }

.thumbnail { width: 100%; height: 5rem }
.dark-room { fill: var(--dusk) }
.lit { fill: var(--wood); shape-rendering: crispEdges }

.clean {
  position: absolute;
  top: 0.3rem;
  right: 0.3rem;
  display: grid;
  place-items: center;
  width: 1.6rem;
  height: 1.6rem;
  border-radius: 50%;
  background: var(--fur);
  color: var(--pen);
}

@media (forced-colors: active) {
  .tile[aria-current] { background: Highlight; color: HighlightText }
}

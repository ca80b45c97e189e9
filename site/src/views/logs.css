.logs { display: grid; grid-template-columns: minmax(0, 1fr); gap: 0.45rem }

.strip {
  display: flex;
  align-items: stretch;
  justify-content: start;
  gap: 0;
  width: 100%;
  height: 3.1rem;
  padding: 0 0.5rem 0 0;
  overflow: hidden;
  border-radius: 0.6rem;
  background: #d9d0c6;
  color: var(--pen);
  transition: background-color 0.15s, box-shadow 0.15s;
}

.strip:hover, .strip[aria-pressed="true"] { background: var(--paper); color: var(--pen) }
.strip[aria-pressed="true"] { box-shadow: 0 0 0 2px var(--background), 0 0 0 4px color-mix(in srgb, var(--ink) 60%, white) }

.letter {
  display: grid;
  flex: none;
  place-content: center;
  justify-items: center;
  line-height: 1.1;
  width: 2.4rem;
  background: var(--ink);
  color: white;
  font-size: 1.15rem;
  font-weight: 700;
}

.entry {
  position: relative;
  display: grid;
  flex: 0 1 2.9rem;
  grid-template-rows: 1.15rem 1fr;
  place-items: center;
  border-right: 1px dashed #352a4533;
}

.entry[data-outcome="bumped"] { background: color-mix(in srgb, var(--ink) 17%, transparent); color: color-mix(in srgb, var(--ink) 75%, black) }
.entry[data-outcome="waiting"] { box-shadow: inset 0 -4px var(--ink) }
.entry[data-outcome="bumped_early"], .entry[data-outcome="missed_bump"] { background: var(--alarm); color: white }

.arrow { width: 0.8rem; margin-top: 0.3rem; fill: none; stroke: currentColor; opacity: 0.75; stroke-width: 1.8; stroke-linecap: round; stroke-linejoin: round }
.distance { font: 700 1.45rem/1 var(--font-log) }
.revealed { padding: 0.1rem 0.4rem; border-radius: 0.5rem; background: var(--fur); color: var(--pen) }

.pencilled { position: absolute; right: 0.15rem; bottom: 0.05rem; font: italic 700 1.05rem/1 var(--font-heading) }

.ghost-status { min-height: 1.4em; margin: 0.1rem 0 0; color: var(--muted-foreground); font-size: 0.85rem }
.ghost-status.clashing { color: #ff9daa }

/* High contrast drops tints and shadows, so a line runs under the runs that are done, and a bar under the one in hand. */
@media (forced-colors: active) {
  .entry::after { content: ""; position: absolute; inset: auto 0 0; color: ButtonText }
  .entry[data-outcome="bumped"]::after { border-top: 2px solid }
  .entry[data-outcome="waiting"]::after { border-top: 6px solid }
  .entry[data-outcome="bumped_early"], .entry[data-outcome="missed_bump"] { forced-color-adjust: none }
  .revealed { outline: 1px solid }

  /* The look would have the chosen strip keep its own colors, and Chromium leaves those stale in its letter. */
  .strip { forced-color-adjust: auto }
  .letter { background: none; color: ButtonText; forced-color-adjust: none }
  .strip[aria-pressed="true"] .letter { background: Highlight; color: HighlightText }
}

@media (prefers-reduced-motion: no-preference) {
  .revealed { animation: reveal 0.45s cubic-bezier(0.3, 1.8, 0.6, 1) }
}

@keyframes reveal { from { scale: 0.3 } }

.toolbar { position: relative; display: flex; flex-wrap: wrap; align-items: center; justify-content: center; gap: 0.4rem 1rem; min-height: 2.9rem }
.actions { display: flex; gap: 0.15rem }
.aids { display: flex; gap: 0.4rem }

.segmented button { height: 2.5rem; gap: 0.5rem }
.segmented button[aria-pressed="true"] { background: var(--paper); color: var(--pen) }

.swatch { flex: none; width: 1.3rem; height: 1.3rem }

@media (max-width: 30rem), (min-width: 35rem) and (max-width: 62rem) and (max-height: 30rem) {
  .toolbar { justify-content: space-between; column-gap: 0; width: 100% }
  .segmented button, .aids button { flex-direction: column; justify-content: center; gap: 0.1rem; min-width: 11vw; height: 2.5rem; padding: 0 0.3rem; font-size: 0.72rem; line-height: 1.1 }
  .segmented button { flex: none }
  .actions { gap: 0 }
  .aids { gap: 0.2rem }
  .actions .icon { width: 2.1rem; min-width: 0 }
  .actions > :not(.icon), .primary { gap: 0.3rem; padding-inline: 0.5rem; font-size: 0.82rem }
}

@media (min-width: 35rem) and (max-width: 62rem) and (max-height: 30rem) {
  .toolbar { grid-area: tools }
  .segmented button, .aids button { min-width: 2.6rem }
}

@media (forced-colors: active) {
  .segmented button[aria-pressed="true"] { background: Highlight; color: HighlightText }
  .swatch { border-radius: 0.25rem; background: Canvas }
}

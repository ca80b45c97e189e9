.toolbar { position: relative; display: flex; flex-wrap: wrap; align-items: center; justify-content: center; gap: 0.4rem 1rem; min-height: 2.9rem }
.actions { display: flex; gap: 0.15rem }
.aids { display: flex; gap: 0.4rem }

.segmented button { height: 2.5rem; gap: 0.5rem }
.segmented button[aria-pressed="true"] { background: var(--paper); color: var(--pen) }

.swatch { flex: none; width: 1.3rem; height: 1.3rem }

@media (forced-colors: active) {
  .segmented button[aria-pressed="true"] { background: Highlight; color: HighlightText }
  .swatch { border-radius: 0.25rem; background: Canvas }
}

.page { background: none }

header { display: flex; align-items: center; gap: 0.25rem; height: 3.75rem }
h1 { display: flex; align-items: center; gap: 0.6rem; margin: 0 auto 0 0; font-size: 1.35rem; white-space: nowrap }
h1 :global(svg) { width: 2.25rem }
header button[aria-pressed]:not(:hover) { background: none }

hgroup { display: flex; align-items: baseline; gap: 0.75rem; margin: 0 }
h2 { margin: 0; font-family: var(--font-heading); font-size: 1.6rem }
hgroup p { margin: 0; color: var(--muted-foreground); font-size: 0.9rem }

.raise { flex: none; height: 1.75rem; min-height: 0; padding-inline: 0.55rem }
.raise[aria-pressed="true"] { background: var(--paper); color: var(--pen) }

@media (forced-colors: active) {
  header button[aria-pressed="true"]:not(:hover), .raise[aria-pressed="true"] { background: Highlight; color: HighlightText }
}

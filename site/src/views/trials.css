.trials { position: relative; display: flex; align-items: center; gap: 1rem; height: 2.5rem; margin-top: -0.45rem; border-radius: var(--radius) }
.open { padding: 0 0.2rem 0 0.6rem; border: 1px dashed var(--muted-foreground); background: var(--card) }

ol { display: flex; flex-wrap: wrap; gap: 0 1rem; margin: 0; padding: 0; list-style: none }
li { display: flex; align-items: center; gap: 0.35em; margin: 0; font-size: 0.85rem; line-height: 1.25; white-space: nowrap }
li:not(:last-child) { color: var(--muted-foreground) }
svg { flex: none; width: 1.2em; border-radius: 0.2em; background: var(--wood) }

.endings { display: flex; flex: none; gap: 0.25rem }
button { height: 2rem; min-height: 0; background: var(--paper); color: var(--pen) }
button:hover { background: white }

/* A phone has no space to keep for it while it's empty. */
@media (max-width: 56rem), (max-width: 62rem) and (max-height: 30rem) {
  .trials { gap: 0.25rem; justify-content: space-between; width: 100%; height: 0; margin-top: -0.35rem }
  .open { height: calc(var(--trials-height) - 0.2rem); margin-top: -0.15rem; padding: 0; border: none; background: none }
  ol { display: grid }
  li { font-size: 0.75rem }
  button { padding-inline: 0.5rem; font-size: 0.8rem }
}

@media (min-width: 35rem) and (max-width: 62rem) and (max-height: 30rem) {
  .trials { grid-area: trials; margin-top: 0 }
  .open { margin-top: 0.2rem }
}

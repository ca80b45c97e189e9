.trials { position: relative; display: flex; align-items: center; gap: 1rem; height: 2.5rem; margin-top: -0.45rem; border-radius: var(--radius) }
.open { padding: 0 0.2rem 0 0.6rem; border: 1px dashed var(--muted-foreground); background: var(--card) }

ol { display: flex; flex-wrap: wrap; gap: 0 1rem; margin: 0; padding: 0; list-style: none }
li { display: flex; align-items: center; gap: 0.35em; margin: 0; font-size: 0.85rem; line-height: 1.25; white-space: nowrap }
li:not(:last-child) { color: var(--muted-foreground) }
svg { flex: none; width: 1.2em; border-radius: 0.2em; background: var(--wood) }

.endings { display: flex; flex: none; gap: 0.25rem }
button { height: 2rem; min-height: 0; background: var(--paper); color: var(--pen) }
button:hover { background: white }

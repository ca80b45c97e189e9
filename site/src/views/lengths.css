/* It has space for two rows, so that the inventory keeps still while the ghost goes from run to run. */
.lengths { --single-row-height: 2.25rem; position: relative; flex: none; height: 3.3rem; margin-block: -0.15rem -0.5rem; border-radius: 0.5rem }

.choices { display: grid; grid-template-columns: repeat(5, minmax(0, 1fr)); grid-auto-rows: var(--single-row-height); gap: 0.2rem 0.3rem }
.choices:has(> :nth-child(6)) { grid-auto-rows: 1.55rem }

.length { display: flex; border-radius: 0.5rem; background: var(--paper); color: var(--pen) }

button { display: flex; align-items: center; justify-content: center; gap: 0.2rem; min-width: 0; height: auto; min-height: 0; padding: 0; color: inherit }
.try { flex: 1; border-radius: 0.5rem 0 0 0.5rem; font-size: 0.75rem }
.try:enabled:hover { background: white }
.try:disabled { opacity: 1 }
.try:disabled span { opacity: 0.3 }
.note { flex: none; width: 38%; border-radius: 0 0.5rem 0.5rem 0; background: var(--ink); color: white }
.note:hover { filter: brightness(1.2) }
b { font: 700 1.1rem/1 var(--font-log) }

.crossed-out { background: var(--muted); color: var(--foreground) }
.crossed-out .note { background: var(--border) }
.crossed-out b { --stroke: #ff7d90; padding-inline: 0.6rem; background: linear-gradient(to top left, transparent 45%, var(--stroke) 47% 53%, transparent 55%) }

@media (forced-colors: active) {
  .crossed-out b { --stroke: CanvasText; color: GrayText; forced-color-adjust: none }
}

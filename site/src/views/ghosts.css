.trail {
  fill: none;
  stroke: var(--ink);
  stroke-width: 5;
  stroke-linecap: round;
  stroke-linejoin: round;
  opacity: 0.3;
  transition: opacity 0.2s, stroke-width 0.2s;
}

.chosen .trail { stroke-width: 10; opacity: 0.8 }

.hover { opacity: 0.65; transition: opacity 0.2s }
.chosen .hover { opacity: 0.96; filter: drop-shadow(0 0 9px white) }
.body { fill: #f7fbff; stroke: var(--ink); stroke-width: 4; stroke-linejoin: round }
.bumper { fill: none; stroke: var(--ink); stroke-width: 6; stroke-linecap: round }
.eye { fill: var(--pen) }

text { font-weight: 700; text-anchor: middle; dominant-baseline: central }
.count { fill: var(--ink); stroke: var(--paper); stroke-width: 6; stroke-linejoin: round; paint-order: stroke; font-size: 25px }

.question { color: color-mix(in srgb, var(--ink) 40%, white) }
.question rect { fill: none; stroke: currentColor; stroke-width: 3.5; stroke-dasharray: 10 9; stroke-linecap: round }
.question text { fill: currentColor; font-size: 40px }

.burst { fill: var(--alarm); stroke: white; stroke-width: 3; stroke-linejoin: round }
.cross { stroke: white; stroke-width: 5; stroke-linecap: round }

@media (prefers-reduced-motion: no-preference) {
  .chosen .hover { animation: hover 1.3s ease-in-out infinite alternate }
  .burst { animation: burst 0.25s ease-out }
}

@keyframes hover { from { scale: 0.95 } to { scale: 1.03 } }
@keyframes burst { from { scale: 1.7 } }

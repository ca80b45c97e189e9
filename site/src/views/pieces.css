.piece { filter: drop-shadow(0 5px 2px #3a1d0a66) }

.kind-loveseat { --cloth: #e0697c }
.kind-sofa { --cloth: #4f86c9 }
.kind-long_sofa { --cloth: #5c9e5a }
.kind-round_table { --cloth: #8e6cc0 }
.kind-dining_table { --cloth: #c9553f }

.frame { fill: color-mix(in srgb, var(--cloth) 60%, black) }
.seat, .bolster, .chair { stroke: color-mix(in srgb, var(--cloth) 60%, black); stroke-width: 3 }
.seat { fill: color-mix(in srgb, var(--cloth) 80%, white) }
.bolster { fill: var(--cloth) }
.pillow { fill: #ffe08a; stroke: #b98a1f; stroke-width: 2.5 }

.rug { fill: var(--cloth); stroke: color-mix(in srgb, var(--cloth) 70%, black); stroke-width: 3 }
.chair { fill: #f4e3c3 }
.top { fill: #8a5433; stroke: #57301a; stroke-width: 4 }
.grain { fill: none; stroke: #a26a44; stroke-width: 3 }
.runner { fill: #f4e3c3 }
.china { fill: #fffaf0; stroke: #cfc3ae; stroke-width: 4 }
.leaf { fill: #62b160; stroke: #2f6f3a; stroke-width: 2 }
.blossom { fill: #ffd45c }
.fish { fill: #7fb4d6; stroke: #3d6f91; stroke-width: 2.5; stroke-linejoin: round }
.fish-eye { fill: var(--pen) }

.glow { fill: #ffd97a55 }
.lampshade { fill: #ffdf8e; stroke: #e2a93b; stroke-width: 3 }
.bulb { fill: #fffdf2; stroke: #e2a93b; stroke-width: 2 }

@media (prefers-reduced-motion: no-preference) {
  .uncovered { animation: uncover 0.4s cubic-bezier(0.3, 1.6, 0.6, 1) }
}

@keyframes uncover { from { scale: 0.82; opacity: 0.3 } }

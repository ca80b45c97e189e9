.fur { fill: var(--fur) }
.cream { fill: var(--cream) }
.pink { fill: #f08a94 }
.pupil { fill: var(--pen) }
.stripes, .line, .whiskers { fill: none; stroke-linecap: round }
.stripes { stroke: var(--stripe); stroke-width: 3.5 }
.line { stroke: var(--pen); stroke-width: 1.8 }
.whiskers { stroke: var(--cream); stroke-width: 1.2 }

.tail { position: absolute; inset: auto 0 0; width: 100%; height: 68%; overflow: hidden }
.tail-fur, .tail-stripes { fill: none; stroke-width: 11 }
.tail-fur { stroke: var(--fur); stroke-linecap: round }
.tail-stripes { stroke: var(--stripe); stroke-dasharray: 4 7 }
.swish { transform-origin: 19px 62px }

@media (prefers-reduced-motion: no-preference) {
  .eyes { animation: blink 5s infinite }
  .swish { animation: swish 2.6s var(--swish-delay, 0s) ease-in-out infinite alternate }
}

@keyframes blink { 0%, 95%, 100% { scale: 1 1 } 97.5% { scale: 1 0.1 } }
@keyframes swish { from { rotate: -4deg } to { rotate: 4deg } }

.fur { fill: var(--fur) }
.cream { fill: var(--cream) }
.pink { fill: #f08a94 }
.pupil { fill: var(--pen) }
.stripes, .line, .whiskers { fill: none; stroke-linecap: round }
.stripes { stroke: var(--stripe); stroke-width: 3.5 }
.line { stroke: var(--pen); stroke-width: 1.8 }
.whiskers { stroke: var(--cream); stroke-width: 1.2 }

.vacuum-side { fill: #4a5164 }
.vacuum-top { fill: #737d95 }
.vacuum-bumper { fill: none; stroke: #d9deea; stroke-width: 5; stroke-linecap: round }
.vacuum-lamp { fill: #7dffb0 }

.tail { position: absolute; inset: auto 0 0; width: 100%; height: 68%; overflow: hidden }
.tail-fur, .tail-stripes { fill: none; stroke-width: 11 }
.tail-fur { stroke: var(--fur); stroke-linecap: round }
.tail-stripes { stroke: var(--stripe); stroke-dasharray: 4 7 }
.swish { transform-origin: 19px 62px }
.snore { fill: white; stroke: var(--pen); stroke-width: 5; stroke-linejoin: round; paint-order: stroke; font-size: 26px; font-weight: 700 }
.wag { transform-origin: -14px 14px }

@media (prefers-reduced-motion: no-preference) {
  .eyes { animation: blink 5s infinite }
  .wag { animation: swish 1.2s ease-in-out infinite alternate }
  .breathe { animation: breathe 1.8s ease-in-out infinite alternate }
  .snore { animation: snore 3.6s ease-out infinite }
  .swish { animation: swish 2.6s var(--swish-delay, 0s) ease-in-out infinite alternate }
}

@keyframes blink { 0%, 95%, 100% { scale: 1 1 } 97.5% { scale: 1 0.1 } }
@keyframes swish { from { rotate: -4deg } to { rotate: 4deg } }
@keyframes breathe { to { scale: 1.03 1.07 } }
@keyframes snore { from { opacity: 0 } 30% { opacity: 1 } to { translate: 10px -18px; opacity: 0 } }

.ring { fill: #ffd23f38; stroke: #ffd23f; stroke-width: 6; filter: drop-shadow(0 0 3px var(--pen)) }
.mistake { fill: none; stroke: #ff5470; stroke-width: 8 }

.subject { filter: drop-shadow(0 0 2px var(--pen)) }
.outline { stroke: white; stroke-width: 9; stroke-dasharray: 0 16.66; stroke-linecap: round }
.paw { fill: white }

@media (prefers-reduced-motion: no-preference) {
  .ring { animation: shine 0.9s ease-in-out infinite alternate }
}

@keyframes shine { to { opacity: 0.6 } }

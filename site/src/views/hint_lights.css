.light { fill: #ffd23f38; stroke: #ffd23f; stroke-width: 6; filter: drop-shadow(0 0 3px var(--pen)) }

@media (prefers-reduced-motion: no-preference) {
  .light { animation: shine 0.9s ease-in-out infinite alternate }
}

@keyframes shine { to { opacity: 0.6 } }

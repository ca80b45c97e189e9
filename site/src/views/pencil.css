.pencil { stroke: var(--pen); stroke-linecap: round }
rect { fill: #ffffff47; stroke-width: 4 }

.pencil-1 path { stroke-width: 3.5; opacity: 0.6 }
.pencil-2 rect { stroke-dasharray: 12 11 }
.pencil-2 path { stroke-width: 11; opacity: 0.75 }

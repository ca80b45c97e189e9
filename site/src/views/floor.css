.board { fill: var(--wood) }
.dark-board { fill: #e6bf88 }
.seams { fill: none; stroke: #b9854a33; stroke-width: 1.5 }
.grid-line { fill: none; stroke: #1b173380; stroke-width: 3 }

.darkness { fill: var(--dusk); opacity: 0.97; shape-rendering: crispEdges; transition: opacity 0.18s }
.darkness.lifted { opacity: 0 }
.moonlight { filter: blur(0.6px) }

.pad { fill: var(--ink); fill-opacity: 0.16; stroke: var(--ink); stroke-width: 4 }
.way { fill: none; stroke: var(--ink); stroke-width: 7; stroke-linecap: round; stroke-linejoin: round }
.tag { fill: var(--ink) }
text { fill: white; font-size: 24px; font-weight: 700; text-anchor: middle; dominant-baseline: central }

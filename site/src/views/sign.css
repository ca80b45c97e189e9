rect { stroke: #1b173399; stroke-width: 3 }
path { fill: none; stroke: white; stroke-width: 5; stroke-linecap: round; stroke-linejoin: round }

.sign-floor rect { fill: var(--wood) }
.sign-furniture rect { fill: var(--sheet) }
.sign-undecided rect { fill: var(--dusk); stroke: #a79cd6 }
.boards { stroke: #a9763c; stroke-width: 3; stroke-linecap: butt }

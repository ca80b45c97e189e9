.sheets { filter: drop-shadow(0 5px 0 #1b173366) }
.sheet { fill: var(--sheet) }
.folds { fill: none; stroke: #ffffff38; stroke-width: 4; stroke-linecap: round }
.misfit { fill: var(--alarm) }
.cross { stroke: white; stroke-width: 7; stroke-linecap: round }

.pin-shadow { fill: #0005 }
.pin-head { fill: #f6c445; stroke: #9a6a0c; stroke-width: 2.5 }
.pin-shine { fill: #fffbe6 }

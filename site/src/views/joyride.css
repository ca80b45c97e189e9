.fluff { fill: #a69bb0; stroke: #857a93; stroke-width: 2 }
.crumbs { stroke: #8a6a48; stroke-width: 5; stroke-linecap: round }

.route { fill: none; stroke-linecap: round; stroke-linejoin: round }
.polish { stroke: white; stroke-width: 62; opacity: 0.2 }
.line { stroke: var(--ink); stroke-width: 5; opacity: 0.3; transition: opacity 0.3s }
.chosen .line { stroke-width: 8; opacity: 0.8 }

.shell { fill: #3a3f4d; stroke: #1d2029; stroke-width: 3 }
.lid { fill: #596174; stroke: #7c869d; stroke-width: 2 }
.bumper { fill: none; stroke: #d9deea; stroke-width: 7; stroke-linecap: round }
.lamp { fill: #7dffb0 }

.spark { fill: none; stroke: white; stroke-width: 6; stroke-linecap: round; animation: spark 0.4s ease-out forwards }
.jolt { animation: jolt 0.3s ease-out }

@keyframes spark { from { scale: 0.6 } to { scale: 1.25; opacity: 0 } }
@keyframes jolt { 35% { translate: 0 -12px; scale: 0.94 1.08; rotate: -7deg } }

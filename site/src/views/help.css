.help { width: min(42rem, 100vw - 1.5rem); max-width: none }

header { display: flex; align-items: center; justify-content: space-between }
h2 { margin: 0; font-family: var(--font-heading); font-size: 1.5rem }
h3 { margin: 1.25rem 0 -0.5rem; font-family: var(--font-heading); font-size: 1.2rem }
b { color: var(--fur) }
p { margin: 0 }
li { text-wrap: pretty }
ul { display: grid; gap: 0.4rem; margin: 1rem 0; padding-left: 1.2rem }
details { margin-top: 1rem }

.introduction { display: grid; grid-template-columns: repeat(auto-fit, minmax(15rem, 1fr)); gap: 1rem 1.5rem; align-items: center }

.example { width: 100% }
.wood { fill: var(--wood) }
.grid { stroke: #241f4544; stroke-width: 3 }
.way { fill: none; stroke: #1f6fd6; stroke-width: 10; stroke-linecap: round; stroke-linejoin: round }
.label { fill: var(--paper); stroke: #1f6fd6; stroke-width: 5 }
.vacuum { fill: #3a3f4d }
text { fill: var(--pen); font: 700 36px var(--font-log); text-anchor: middle; dominant-baseline: central }

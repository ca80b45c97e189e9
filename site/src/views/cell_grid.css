.cells {
  position: absolute;
  inset: var(--thickness);
  display: grid;
  grid-auto-rows: minmax(0, 1fr);
  touch-action: pinch-zoom;
  user-select: none;
  -webkit-user-select: none;
  -webkit-tap-highlight-color: transparent;
}

[role="row"] { display: grid; grid-auto-flow: column; grid-auto-columns: minmax(0, 1fr) }

button { min-width: 0; min-height: 0; height: 100%; padding: 0; border-radius: 0.25rem; background: none; cursor: pointer }
button:focus-visible { outline: 3px solid white; outline-offset: -3px; box-shadow: inset 0 0 0 5px var(--pen) }

@media (hover: hover) {
  button:hover { background: #ffffff24 }
}

/* High contrast gives buttons borders, which would cover a hint's dotted line. */
@media (forced-colors: active) {
  button { border-color: transparent }
}

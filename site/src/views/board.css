/* site/layout.css sets --cell, which is how large a cell may be. */
.walls {
  --thickness: 0.8rem;
  position: relative;
  width: min(100%, var(--cell) * var(--columns) + 2 * var(--thickness));
  padding: var(--thickness);
  border-radius: 0.9rem;
  background: #8478b8;
  box-shadow: inset 0 0 0 3px #a79cd6, 0 1.2rem 2.5rem #0b091acc;
  transition: background-color 0.8s, box-shadow 0.8s;
}

/* This is the window. */
.walls::before {
  content: "";
  position: absolute;
  top: calc(var(--thickness) * 0.2);
  left: 53.5%;
  width: 30%;
  height: calc(var(--thickness) * 0.6);
  border-radius: 2px;
  background: linear-gradient(90deg, #e6ecff 47%, transparent 0 53%, #e6ecff 0);
  filter: drop-shadow(0 0 0.4rem #cdd8ff);
}

svg { display: block; width: 100%; overflow: visible }
.still { outline: 2px solid #241f45 }
.moving { position: absolute; inset: var(--thickness); width: calc(100% - 2 * var(--thickness)); will-change: transform }

/* The lights come on. */
.solved { background: #d99a5b; box-shadow: inset 0 0 0 3px #f6c98f, 0 0 5rem #ffc46b55 }

/* The room is a picture, whose colors are its meaning. */
@media (forced-colors: active) {
  .walls { box-shadow: none; forced-color-adjust: none }
}

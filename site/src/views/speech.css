.speech { position: relative; display: grid; grid-template-columns: 6rem 1fr; gap: 0.7rem; align-items: center }

.bubble {
  --edge: var(--border);
  position: relative;
  display: grid;
  align-content: center;
  justify-items: start;
  gap: 0.5rem;
  min-height: 8rem;
  padding: 0.7rem 1rem;
  border: 1px solid var(--edge);
  border-radius: 1.1rem;
  background: var(--card);
}

.bubble::before {
  content: "";
  position: absolute;
  top: calc(40% - 0.4rem);
  left: calc(-0.4rem - 1px);
  width: 0.8rem;
  height: 0.8rem;
  rotate: 45deg;
  border: solid var(--edge);
  border-width: 0 0 1px 1px;
  background: inherit;
}

p { margin: 0; font-size: 0.95rem; line-height: 1.4 }
.answers { display: flex; gap: 0.4rem }
.mood-cross .bubble { --edge: #ff7d90 }
.hinting .bubble { --edge: #ffd23f }

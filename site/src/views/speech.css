.speech { position: relative; display: grid; grid-template-columns: 6rem 1fr; gap: 0.7rem; align-items: center }

.bubble {
  --edge: var(--border);
  position: relative;
  display: grid;
  align-content: center;
  justify-items: start;
  gap: 0.5rem;
  min-height: 8rem;
  padding: 0.7rem 1rem;
  border: 1px solid var(--edge);
  border-radius: 1.1rem;
  background: var(--card);
}

.bubble::before {
  content: "";
  position: absolute;
  top: calc(40% - 0.4rem);
  left: calc(-0.4rem - 1px);
  width: 0.8rem;
  height: 0.8rem;
  rotate: 45deg;
  border: solid var(--edge);
  border-width: 0 0 1px 1px;
  background: inherit;
}

p { margin: 0; font-size: 0.95rem; line-height: 1.4 }
.answers { display: flex; gap: 0.4rem }
.mood-cross .bubble { --edge: #ff7d90 }
.hinting .bubble { --edge: #ffd23f }

/* On a phone there's space for three lines, so that the logs keep still when she objects. */
@media (max-width: 56rem), (max-width: 62rem) and (max-height: 30rem) {
  .speech { flex: none; grid-template-columns: 2.9rem 1fr; gap: 0.5rem }
  .bubble { gap: 0.25rem; min-height: 4.2rem; padding: 0.35rem 0.6rem; border-radius: 0.8rem }
  p { font-size: 0.85rem; line-height: 1.3 }
  .answers button { height: 2rem; min-height: 0 }

  /* In a larger room's trial, a hint closes up so as to fit with the lengths or the inventory. */
  .crowded.hinting .bubble { gap: 0.1rem; min-height: 0; padding-block: 0.1rem 0.2rem }
  .crowded.hinting p { line-height: 1.2 }
  .crowded .answers button { height: 1.5rem }
}

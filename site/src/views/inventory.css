section { padding: 0.7rem 1rem; border: 1px solid var(--border); border-radius: 1.1rem; background: var(--card) }

h3 { display: flex; align-items: baseline; justify-content: space-between; margin: 0 0 0.5rem; font-size: 0.95rem }
small { color: var(--muted-foreground); font-size: 0.85rem; font-weight: 400 }

ul { --unit: 1.7rem; display: flex; flex-wrap: wrap; align-items: end; gap: 0.4rem 0.6rem; margin: 0; padding: 0; list-style: none }
li { position: relative; display: grid; justify-items: center; gap: 0.1rem; margin: 0 }

.picture { width: calc(var(--length) * var(--unit)); transition: opacity 0.3s }
.name, .size { color: var(--muted-foreground); font-size: 0.72rem; line-height: 1.2 }
.found .picture { opacity: 0.3 }

.tick {
  position: absolute;
  top: calc(50% - 1.55rem);
  display: grid;
  place-items: center;
  width: 1.2rem;
  height: 1.2rem;
  border-radius: 50%;
  background: #8fe0a6;
  color: var(--pen);
  font-size: 0.8rem;
}

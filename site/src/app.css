.page {
  display: grid;
  grid-template-rows: auto 1fr;
  min-height: 100dvh;
  max-width: 78rem;
  margin-inline: auto;
  padding: 0 1.5rem 1rem;
  background: none;
}

header { display: flex; align-items: center; gap: 0.25rem; height: 3.75rem }
h1 { display: flex; align-items: center; gap: 0.6rem; margin: 0 auto 0 0; font-size: 1.35rem; white-space: nowrap }
h1 :global(svg) { width: 2.25rem }
header button[aria-pressed]:not(:hover) { background: none }

main {
  display: grid;
  grid-template-columns: minmax(0, 1fr) 27rem;
  gap: 2.5rem;
  align-content: start;
  align-items: start;
}

.room { display: grid; grid-template-columns: minmax(0, 1fr); justify-items: center; gap: 0.85rem }
hgroup { display: flex; align-items: baseline; gap: 0.75rem; margin: 0 }
h2 { margin: 0; font-family: var(--font-heading); font-size: 1.6rem }
hgroup p { margin: 0; color: var(--muted-foreground); font-size: 0.9rem }

.desk, .notes { display: flex; flex-direction: column; gap: 1rem }
.raise { display: none }

/* A phone, either way up. */
@media (max-width: 56rem), (max-width: 62rem) and (max-height: 30rem) {
  .page { max-width: 36rem; padding-inline: 0.6rem }
  header { height: 2.75rem; gap: 0 }
  header button { width: 2.3rem; min-width: 0; padding-inline: 0 }
  h1 { font-size: 1.05rem; gap: 0.4rem }
  header span { display: none }
  h1 :global(svg) { width: 1.75rem }
  main { grid-template-columns: minmax(0, 1fr); gap: 0.35rem }
  .room { display: flex; flex-direction: column; align-items: center; gap: 0.35rem }
  .heading { display: flex; align-items: center; justify-content: space-between; gap: 0.4rem; width: 100% }
  hgroup { min-width: 0; gap: 0.5rem }
  h2 { font-size: 1.15rem; white-space: nowrap }
  hgroup p { overflow: hidden; font-size: 0.8rem; text-overflow: ellipsis; white-space: nowrap }
  .raise { display: inline-flex; flex: none; height: 1.75rem; min-height: 0; padding-inline: 0.55rem }
  .raise[aria-pressed="true"] { background: var(--paper); color: var(--pen) }
  .desk, .notes { gap: 0.35rem }
  .raised { flex-direction: column-reverse }

  /* The cat and the logs share what the room leaves of the screen. Their height doesn't depend on
     what she says, since a page that got shorter would scroll, and move the room under a finger. */
  .notes {
    --height: clamp(9.5rem + var(--logs) * 1.9rem, 100svh - 32rem, 11rem + var(--logs) * 3.15rem);
    box-sizing: content-box;
    height: var(--height);
    margin: 0 -4px -4px;
    padding: 0 4px 4px;
    overflow-y: auto;
  }

  /* For the same reason, they give up just the height that the trials take. */
  main { --trials-height: 2.3rem }
  .notes.trying { height: calc(var(--height) - var(--trials-height)) }

  /* And they take back what a raised inventory gives up during a trial. */
  main { --inventory-squeeze: 0.6rem }
  .raised .notes.trying { height: calc(var(--height) - var(--trials-height) + var(--inventory-squeeze)) }
}

/* On a sideways phone the room fills the height, and only the desk beside it scrolls. */
@media (min-width: 35rem) and (max-width: 62rem) and (max-height: 30rem) {
  .page {
    grid-template:
      "room heading header"
      "room tools tools"
      "room trials trials"
      "room desk desk" minmax(0, 1fr)
      / auto minmax(0, 1fr) auto;
    height: 100dvh;
    max-width: none;
    padding: 0 0.5rem;
  }

  main, .room { display: contents }
  header { grid-area: header }
  .heading { grid-area: heading }
  h2 { overflow: hidden; text-overflow: ellipsis }
  hgroup p { flex: 1 }

  /* The room's name takes the title's place, but a screen reader still hears that. */
  h1 { position: absolute; left: 0; clip-path: inset(50%) }

  .desk { grid-area: desk; position: relative; margin: 0.3rem -4px 0; padding: 0 4px 0.4rem; overflow-y: auto }
  .notes, .notes.trying, .raised .notes.trying { flex: none; height: auto; overflow: visible }
  .raise { display: none }
  .raised { flex-direction: column }
}

@media (forced-colors: active) {
  header button[aria-pressed="true"]:not(:hover), .raise[aria-pressed="true"] { background: Highlight; color: HighlightText }
}

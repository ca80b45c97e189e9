/* Where everything goes, and what gives way when space is short. Each window gets one of three
   layouts. The sizes are in pixels here, at the usual 16 to a rem.

   Sideways  is for 560 to 992 across and up to 480 high. The tools and the desk are beside the room.
   Upright   is for any other window up to 896 across. The tools and the desk are under the room.
   Wide      is for the rest. The tools are under the room, and the desk is beside it.

   A view's own style sheet draws it at full size, and knows nothing of the window. Those sheets
   come after this one, so a rule here that overrides one of theirs names an ancestor too. */

.page { display: grid; grid-template-rows: auto 1fr; min-height: 100dvh; margin-inline: auto }
.page > main { display: grid; align-content: start; align-items: start }
.desk, .notes { display: flex; flex-direction: column; gap: var(--gap-on-desk) }
.raise { display: none }

/* Wide. Nothing has to give way but the room, which is as large as the window's height allows. */
@media (width > 62rem), (width > 56rem) and (height > 30rem) {
  .page { --gap-on-desk: 1rem; max-width: 78rem; padding: 0 1.5rem 1rem }
  .page > main { grid-template-columns: minmax(0, 1fr) 27rem; gap: 2.5rem }
  .room { display: grid; grid-template-columns: minmax(0, 1fr); justify-items: center; gap: 0.85rem }

  .room .walls {
    --titles-tools-and-trials: 16rem;
    --cell: clamp(2.2rem, (100dvh - var(--titles-tools-and-trials)) / var(--rows), 7.5rem);
  }
}

/* A phone, either way up, has everything a size smaller. */
@media (width <= 56rem), (width <= 62rem) and (height <= 30rem) {
  .page {
    --gap-on-desk: 0.35rem;
    --largest-cell: 4.5rem;
    --trials-height: 2.3rem;
    --inventory-squeeze: 0.6rem;
  }

  .page > header { height: 2.75rem; gap: 0 }
  .page > header button { width: 2.3rem; min-width: 0; padding-inline: 0 }
  .page > header span { display: none }
  .page > header h1 { font-size: 1.05rem; gap: 0.4rem }
  .page > header h1 svg { width: 1.75rem }

  .heading { display: flex; align-items: center; justify-content: space-between; gap: 0.4rem; width: 100% }
  .heading hgroup { min-width: 0; gap: 0.5rem }
  .heading h2 { font-size: 1.15rem; white-space: nowrap }
  .heading hgroup p { overflow: hidden; font-size: 0.8rem; text-overflow: ellipsis; white-space: nowrap }

  .room .walls { --thickness: 0.45rem; border-radius: 0.6rem }

  /* No space is kept for the trials or the lengths while there are none. */
  .room .trials { gap: 0.25rem; justify-content: space-between; width: 100%; height: 0 }
  .room .trials.open { height: calc(var(--trials-height) - 0.2rem); padding: 0; border: none; background: none }
  .trials ol { display: grid }
  .trials li { font-size: 0.75rem }
  .trials button { padding-inline: 0.5rem; font-size: 0.8rem }
  .desk .lengths { --single-row-height: 2rem; height: auto; margin-block: -0.2rem 0 }
  .desk .choices { margin-top: 0.3rem }

  /* The cat has space for three lines, so that the logs keep still when she objects. */
  .desk .speech { flex: none; grid-template-columns: 2.9rem 1fr; gap: 0.5rem }
  .desk .bubble { gap: 0.25rem; min-height: 4.2rem; padding: 0.35rem 0.6rem; border-radius: 0.8rem }
  .speech p { font-size: 0.85rem; line-height: 1.3 }
  .speech .answers button { height: 2rem; min-height: 0 }

  .desk .logs { position: relative; display: flex; flex-direction: column; gap: 0.2rem }
  .desk .strip { min-height: 1.5rem; container-type: size }
  .desk .strip[aria-pressed="true"] { box-shadow: 0 0 0 1px var(--background), 0 0 0 3px color-mix(in srgb, var(--ink) 60%, white) }
  .strip .letter { font-size: 1rem; line-height: 1 }
  .strip .entry { grid-template-rows: 0.85rem 1fr }
  .strip .arrow { margin-top: 0.15rem }
  .strip .distance { font-size: 1.2rem }
  .desk .ghost-status { flex: none; min-height: 2.4em; margin: 0; font-size: 0.78rem; line-height: 1.2 }

  .inventory { padding: 0.4rem 0.7rem; border-radius: 0.8rem }
  .inventory h3 { margin-bottom: 0.2rem }
  .inventory ul { --unit: 1.15rem; gap: 0.2rem 0.6rem }

  /* This is what yields to what. The desk's classes, from app.stet, say what wants space. */

  /* 1. The ghost's status gives its second line to the lengths. */
  .desk.lengths-up .ghost-status { min-height: 0 }

  /* 2. It gives all of its space to a hint, or to the lengths in a trial. A screen reader still hears it. */
  .desk:is(.hint-up, .in-trial.lengths-up) .ghost-status { position: absolute; top: 0; clip-path: inset(50%) }

  /* 3. A raised inventory gives some of its padding to the trials. */
  .desk.in-trial.inventory-raised .inventory { padding-block: calc(0.4rem - var(--inventory-squeeze) / 2) }

  /* 4. In a trial with many logs, a hint closes up for the lengths or a raised inventory. */
  .hint-up.in-trial.many-logs:is(.lengths-up, .inventory-raised) .bubble { gap: 0.1rem; min-height: 0; padding-block: 0.1rem 0.2rem }
  .hint-up.in-trial.many-logs:is(.lengths-up, .inventory-raised) .speech p { line-height: 1.2 }
  .hint-up.in-trial.many-logs:is(.lengths-up, .inventory-raised) .answers button { height: 1.5rem }

  /* 5. The logs get thinner, as each layout below says, and the thinnest have each arrow beside its
     number. Whatever still doesn't fit can be scrolled to. */
  @container (max-height: 2.05rem) {
    .strip .letter { grid-auto-flow: column; align-items: center }
    .strip .entry { grid-template: minmax(0, 1fr) / 0.8rem minmax(0, 1fr) }
    .strip .arrow { align-self: start; margin: 0.15rem 0 0 0.2rem }
  }
}

/* Upright. The room fills the width, and either the notes or the inventory come next. */
@media (width < 35rem), (width <= 56rem) and (height > 30rem) {
  .page { --least-tool-width: 11vw; max-width: 36rem; padding: 0 0.6rem 1rem }
  .page > main { grid-template-columns: minmax(0, 1fr); gap: 0.35rem }
  .room { display: flex; flex-direction: column; align-items: center; gap: 0.35rem }
  .room .walls { --cell: var(--largest-cell) }
  .room .trials { margin-top: -0.35rem }
  .room .trials.open { margin-top: -0.15rem }
  .raise { display: inline-flex }
  .desk.inventory-raised { flex-direction: column-reverse }

  /* The notes are the cat, the logs and the lengths, and they get what the room leaves of the screen.
     Their height doesn't depend on what she says, since a page that got shorter would scroll, and
     move the room under a finger. */
  .notes {
    /* The titles, the tools and a square room take this much of a phone that's 390 across. */
    --above-notes: 32rem;

    /* Each log needs its strip and a gap. The cat shares the rest with the status and the lengths. */
    --thin-log: 1.9rem;
    --full-log: 3.15rem;
    --least-besides-logs: 9.5rem;
    --most-besides-logs: 11rem;
    --height: clamp(
      var(--least-besides-logs) + var(--logs) * var(--thin-log),
      100svh - var(--above-notes),
      var(--most-besides-logs) + var(--logs) * var(--full-log)
    );

    box-sizing: content-box;
    height: var(--height);
    margin: 0 -4px -4px;
    padding: 0 4px 4px;
    overflow-y: auto;
  }

  /* For the same reason, they give up just what the trials take, and take what the inventory gives. */
  .in-trial .notes { height: calc(var(--height) - var(--trials-height)) }
  .in-trial.inventory-raised .notes { height: calc(var(--height) - var(--trials-height) + var(--inventory-squeeze)) }

  .desk .logs { flex: 1; min-height: 0 }
  .desk .strip { flex: 0 1 2.9rem; height: auto }
}

/* Sideways. The room fills the height, and only the desk beside it scrolls. */
@media (35rem <= width <= 62rem) and (height <= 30rem) {
  .page {
    --least-tool-width: 2.6rem;
    grid-template:
      "room heading header"
      "room tools tools"
      "room trials trials"
      "room desk desk" minmax(0, 1fr)
      / auto minmax(0, 1fr) auto;
    height: 100dvh;
    padding: 0 0.5rem;
  }

  .page > main, .room { display: contents }
  .page > header { grid-area: header }
  .heading { grid-area: heading }
  .heading h2 { overflow: hidden; text-overflow: ellipsis }
  .heading hgroup p { flex: 1 }

  /* The room's name takes the title's place, but a screen reader still hears that. */
  .page > header h1 { position: absolute; left: 0; clip-path: inset(50%) }

  .room .walls {
    --walls-and-margins: 1.5rem;
    --walls-and-tools: 24.5rem;
    --cell: min(
      (100dvh - var(--walls-and-margins)) / var(--rows),
      (100vw - var(--walls-and-tools)) / var(--columns),
      var(--largest-cell)
    );

    grid-area: room;
    align-self: center;
    width: calc(var(--cell) * var(--columns) + 2 * var(--thickness));
    margin-right: 0.5rem;
  }

  .room .toolbar { grid-area: tools }
  .room .trials { grid-area: trials; margin-top: 0 }
  .room .trials.open { margin-top: 0.2rem }
  .desk { grid-area: desk; position: relative; margin: 0.3rem -4px 0; padding: 0 4px 0.4rem; overflow-y: auto }
  .notes { flex: none }
  .desk .strip { flex: none; height: 1.9rem }
}

/* The tools close up into one row wherever a second would cost the desk too much: sideways, and on
   the narrower upright windows, which are real phones. A tablet has the height for two rows. */
@media (width <= 30rem), (35rem <= width <= 62rem) and (height <= 30rem) {
  .room .toolbar { justify-content: space-between; column-gap: 0; width: 100% }

  .toolbar :is(.segmented, .aids) button {
    flex-direction: column;
    justify-content: center;
    gap: 0.1rem;
    min-width: var(--least-tool-width);
    height: 2.5rem;
    padding: 0 0.3rem;
    font-size: 0.72rem;
    line-height: 1.1;
  }

  .toolbar .segmented button { flex: none }
  .toolbar .actions { gap: 0 }
  .toolbar .aids { gap: 0.2rem }
  .toolbar .actions .icon { width: 2.1rem; min-width: 0 }
  .toolbar :is(.actions > :not(.icon), .primary) { gap: 0.3rem; padding-inline: 0.5rem; font-size: 0.82rem }
}

/* In the middle of a narrow window, the question's yes would lie just over Start over. */
@media (width <= 56rem) {
  dialog.confirm { margin-block: auto 1rem }
}

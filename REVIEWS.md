# Reviews

The owner has since settled the questions in the two reviews of 2027-01-09. README.md has the rules and limits that came of them.

## 2027-01-09, after hints were allowed during a trial

**No bug found.** The built page was tried in headless Chromium, at 1280×800 and as a 390×780 phone.

### What was tried

- The ticket's six cases. Their marks, trials, notes and words are as it says.
- About 25,000 random steps in some 150 games, in the house and in surprises of each size. They mixed right and wrong marks, 6,000 hints, trials, lengths, notes, Undo, Redo, Start over and reloads. After each step, the marks, pencil, ghosts, lengths and win were compared with a model written for this review, and on the phone the layout was measured. Each room's answer was checked against its logs.
- About 1,500 random clicks, taps, drags, keys and Backs with the animations on, now and then following the hints to the ride. Nothing panicked, and the hints never got stuck.
- Double clicks and double taps on the trials' buttons, held keys, a dialog that opens during a drag, and a drag on a scrolled page.
- A second tab, a frozen tab, a page that comes back by Back after another tab has played, full storage, and a save that's cut short.
- Odd links, the first and last dates, and the daily room in three time zones.

Not tried: a screen reader, a real phone, another browser, or the sounds.

### For the owner to decide

None of these breaks a rule in README.md, but each could hurt a player.

1. **A held key ends both trials.** In the Ballroom after 14 hints, try A's 5 and then E's 2, and hold R until it repeats. Both trials are dropped, and A's 5, which is the true length, is crossed out. A held D drops both too, and a held T opens two, as does a double click on Try. Undo mends it. By contrast, F and X ignore repeats, and a double click on Drop ends only one trial. Should one press end only one?
2. **The cat can't erase a locked mistake** (README's open question). In the Hallway, mark row 4, column 1 as floor, and press Try twice and then Hint. She says to keep or drop "both trials". A click on the ringed cell has her say "Keep or drop the trial first", and after one Keep it's still locked. She also doesn't say that those trials' pencil is right, so a player who picks Drop loses good work.
3. **A long hint hides a second row of lengths on a phone** (rule 12). It was seen in a trial in the Attic and in roomy and grand surprises, with 6 to 13 pixels cut off, which is up to half of a button. The room, the logs, the hint and the endings always stayed in sight.
4. **Undo after Start over lasts only while you stay in the room.** Erase the Hallway's marks, open the Den, go Back and press Ctrl+Z, and the marks don't return. Rule 8 says that Undo brings them back, and doesn't give that limit.
5. **A damaged save empties every room without a word.** With the last three characters cut from the saved text, the page opens blank and gives no notice. The old text is kept under another key, but the page offers no way back to it. This was only brought about by hand.

## 2027-01-09, a second look, where the first review didn't go

**No bug found.** The site that `stet release` writes was tried in headless Chromium.

### What was tried

- **The cat's reasons.** About 7,100 hints in 279 games, many with scattered right marks or open trials, were checked against a search written for this review. Every ring followed from the reason that she gave, and every "has to be" was so. She always had a hint, and never objected to right marks.
- **Old links, in the page itself.** The clues of 4,765 daily and surprise rooms were read off the page, and match the fingerprints in published.tests. The slowest room took 0.65 seconds to appear.
- **Old saves.** Saves that two earlier versions really made open unchanged. A tab that's still running the version before trials can't overwrite a trial, and says that it couldn't save.
- **Motion, frame by frame,** in four rooms. No ghost left the marked floor, even after Undo, and each ride reached every bump in order.
- **Start over's question,** with Back pressed or another tab playing while it's up. No other room was erased, and Undo brought back the other tab's marks.
- **Input.** A room solved by keyboard alone, shortcuts under dialogs and with modifiers, 254 steps of Undo, a pen, two mouse buttons at once, a long press, a canceled touch, and Back with a finger down.
- **Settings.** Nine more window sizes from 320×568 to 1366×630, high contrast, reduced motion, and storage that's blocked, which gets a notice.
- **When sounds play.** There's one thud for each bump, Sound can be turned off from another tab, and the game goes on without audio.

Still not tried: a screen reader, a real phone, another browser, or listening to the sounds.

### For the owner to decide

None of these is a wrong answer or loses work. The first review's five are still open too.

1. **A pinch or a swipe on the room marks cells.** At 390×780, a pinch in the Ballroom doesn't zoom, and marks five cells as floor. On a phone held sideways (844×340), the room's top half fills the screen, with the tools and logs below it. A swipe up on it marks five cells and doesn't scroll, so the player has to swipe beside the room. Should a second finger cancel the stroke, and should the room fit a short screen?
2. **With reduced motion, the ride doesn't start.** Solve the Hallway with that setting on. The cat is asleep at once, and the button says "Ride again", though there has been no ride. The button does play it. This looks deliberate, but SPEC.md and README.md both say that a solved room gets a full ride, and neither gives the exception.
3. **"Could be" can name a length that the log rules out.** In the Gallery after 5 hints, the cat says "Run 1 of log B could be 2 or 3". Only 2 fits the marks and the whole of log B. She stops reading at a later tail, and doesn't say so. That was so in 61 of 335 such hints. The true length was always among hers, and the rings were right.
4. **In high contrast, a crossed-out length loses its stroke.** In the Ballroom after 14 hints, choose log A and cross out 3. It shows as a plain 3 in another color, beside "Try 4" to "Try 7", so it can be taken for the chosen length.
5. **On a 320-pixel phone, "Rule it out" runs 18 pixels off the screen.** Try A's 5 in the Ballroom after 14 hints. Everything fits at 360.
6. **With a Russian keyboard layout, the T and X keys do nothing,** though Ctrl+Z works. The buttons and Space still do those jobs.

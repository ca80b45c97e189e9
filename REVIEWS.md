# Reviews

## 2027-01-09, after hints were allowed during a trial

**No bug found.** The built page was tried in headless Chromium, at 1280×800 and as a 390×780 phone.

### What was tried

- The ticket's six cases. Their marks, trials, notes and words are as it says.
- About 25,000 random steps in some 150 games, in the house and in surprises of each size. They mixed right and wrong marks, 6,000 hints, trials, lengths, notes, Undo, Redo, Start over and reloads. After each step, the marks, pencil, ghosts, lengths and win were compared with a model written for this review, and on the phone the layout was measured. Each room's answer was checked against its logs.
- About 1,500 random clicks, taps, drags, keys and Backs with the animations on, now and then following the hints to the ride. Nothing panicked, and the hints never got stuck.
- Double clicks and double taps on the trials' buttons, held keys, a dialog that opens during a drag, and a drag on a scrolled page.
- A second tab, a frozen tab, a page that comes back by Back after another tab has played, full storage, and a save that's cut short.
- Odd links, the first and last dates, and the daily room in three time zones.

Not tried: a screen reader, a real phone, another browser, or the sounds.

### For the owner to decide

None of these breaks a rule in README.md, but each could hurt a player.

1. **A held key ends both trials.** In the Ballroom after 14 hints, try A's 5 and then E's 2, and hold R until it repeats. Both trials are dropped, and A's 5, which is the true length, is crossed out. A held D drops both too, and a held T opens two, as does a double click on Try. Undo mends it. By contrast, F and X ignore repeats, and a double click on Drop ends only one trial. Should one press end only one?
2. **The cat can't erase a locked mistake** (README's open question). In the Hallway, mark row 4, column 1 as floor, and press Try twice and then Hint. She says to keep or drop "both trials". A click on the ringed cell has her say "Keep or drop the trial first", and after one Keep it's still locked. She also doesn't say that those trials' pencil is right, so a player who picks Drop loses good work.
3. **A long hint hides a second row of lengths on a phone** (rule 12). It was seen in a trial in the Attic and in roomy and grand surprises, with 6 to 13 pixels cut off, which is up to half of a button. The room, the logs, the hint and the endings always stayed in sight.
4. **Undo after Start over lasts only while you stay in the room.** Erase the Hallway's marks, open the Den, go Back and press Ctrl+Z, and the marks don't return. Rule 8 says that Undo brings them back, and doesn't give that limit.
5. **A damaged save empties every room without a word.** With the last three characters cut from the saved text, the page opens blank and gives no notice. The old text is kept under another key, but the page offers no way back to it. This was only brought about by hand.

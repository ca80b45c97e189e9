# The Cat's Cleaning Log

A logic puzzle in a web page. A robot vacuum rolls straight until it bumps into something, turns right, and logs how many cells it traveled. Biscuit the cat rides it, and her tail covers some of the numbers. From the logs and a short inventory of sofas and tables, you work out where the furniture stands. A solved room gets a full ride.

There's a house of twelve rooms that teaches the game, a daily room, and surprise rooms in three sizes. The address names the room, so you can send one to a friend. Your marks are kept in the browser.

    stet run --watch    # serves it at http://127.0.0.1:8080
    stet prove          # proves the claims
    stet test           # runs the tests, some of them in Chromium
    stet test --scripts # also runs the scripts in test/, which need Python and Chromium
    stet release        # writes the site to site/dist

It's written in Stet, whose pages are experimental. It has only been tried in Chromium.

## How to play

- Click or drag to mark cells as floor or furniture, and click a mark to clear it. A right click uses the other brush.
- A drag passes over earlier marks and fills only undecided cells, unless it's with the eraser. The whole drag is one step for Undo.
- Every click on Undo counts, so a double click is two steps.
- A double click that closes a dialog or opens a room doesn't also mark the cell that's left under the pointer.
- Each log has a ghost, which follows it as far as your marks allow. Click a log to bring its ghost forward.
- A piece of furniture loses its dust sheet once you've closed it in with floor.
- **Hint** rings the easiest next step and explains it. Each ring has the sign of the brush to use: boards for floor, an armchair for furniture. A dotted line and a paw print show the sheet that the cat speaks of. If one of your marks is wrong, it gets a red circle and the eraser instead. A step stays up while you mark its cells as it says, and goes at any other change to the marks.
- **Try** opens a trial, whose marks are in pencil: hatched for the first trial, and dotted for one inside it. The open trials are listed under the tools, with **Keep** and **Drop** to end the innermost. **Hint** works there too, and writes in the innermost trial's pencil. If the wrong mark is a locked one, the cat says which trials to end before you erase it.
- While the chosen ghost waits under a tail, that run's possible lengths are under the logs. Try one to pencil it in, and **Rule it out** if it doesn't work. The button beside a length crosses it out or restores it.
- On an upright phone, **Inventory** brings the furniture up next to the room, and a second tap brings the logs back. So does a new hint about a log, or another room.
- In the room, the arrow keys move, F marks floor, X marks furniture and Delete erases. T opens a trial, K keeps it, D drops it and R rules its length out. **How to play** lists the other keys.

## The rules that it keeps

The brief gives the first two. The next four are decisions that it left open, and the owner asked for the rest.

1. Every readable distance is the exact number of cells traveled before a bump. The cell that a run starts in isn't counted, so a run can be 0.
2. The ghost stops at the first undecided cell, and never reveals furniture that you haven't marked or been given. It also stops where your marks contradict its log.
3. Pieces are rectangles that may stand either way round, and they never touch, even at a corner.
4. The docks, and any furniture that's pinned, are given and can't be changed.
5. Every room has one answer, which can be reasoned out.
6. A room is solved once the shaded cells make up the inventory and fit every log. The rest is then filled in as floor.
7. Until you ask for a hint, nothing that's shown or spoken tells you more than the clues and your own marks do.
8. **Start over asks first** in an unsolved room, even if there's only a trial or a note to erase. Keeping the marks is the default, Escape keeps them, and a double click never erases them. After a yes, Undo brings back the marks, trials and notes. A solved room starts over at once.
9. **A hint says what it means.** Each ring shows, by more than color, the mark that accepting the hint puts there. If the cat speaks of one dust sheet or piece, she points it out and gives its place.
10. **It can be played by ear.** A screen reader is told a hint's cells and their marks, which shapes are crossed out, where the ghosts stand, and the number beside a tail, as what your marks give.
11. Where ghosts share a cell, every one's letter can be read, and the chosen ghost is in front.
12. On a 390×780 phone, with no scrolling, the whole room can be seen together with a hint and its log, with an objection, or after one tap with the inventory. The open trials and their endings can always be seen with it, and so can the lengths, unless the inventory is up or a long hint needs their space. One tap puts either away. The room doesn't move when the cat speaks, or when trials and lengths come and go.
13. **Old links last.** A daily or surprise address always leads to the same room, with the same logs, tails and pins.
14. When two tabs save one room at the same instant, the later save may win.
15. **A trial's marks are in pencil,** and go only on cells that were undecided when it opened. Earlier marks are locked: a drag passes over them, and a click on one has the cat say why, and whether to end this trial or both. Ending the trials that she names always unlocks it. If a hint is up, its rings stay, and its words and buttons come back at the next press in the room or on Hint. A second trial can be opened inside the first, but no third. Sure marks and each trial's pencil differ by more than color.
16. **Keep** hands the innermost trial's marks and notes to the trial outside it, or makes them sure. **Drop leaves the marks and notes exactly as they were when the trial opened,** even across a reload.
17. **The lengths under a tail** are listed, smallest first, while the chosen ghost waits in a hidden run. A length is listed if the run stays in the room, crosses no marked furniture and has no marked floor just past its end. That goes by the clues and your marks alone, pencil included, and if your marks are right, the true length is listed.
18. Trying a length opens a trial, and pencils in just that run and its bump. **Rule it out** drops that trial, and crosses the length out outside it. The trial goes on trying that length even if you change its pencil, or keep a second trial into it.
19. **A crossed-out length is only your note.** It stays listed, can't be tried until it's restored, is never checked, and changes no mark, ghost or hint. It belongs to that entry of that log, even if your marks later start the run from another cell. As with marks, Undo, Redo or a change in another tab puts a hint away.
20. Ghosts, logs, dust sheets, the inventory and the cat's objections treat pencil as any other mark. If it solves the room, all trials are kept. Opening or ending a trial puts a hint away.
21. Opening a trial, trying a length, each ending and each note is one step for Undo. Trials and notes are saved with their room, and marks that were saved before there were trials open as sure ones.
22. **Hints work in a trial.** The cat reads pencil as any other mark: she rings a wrong one if there is one, and otherwise gives the step that she'd give if the marks were all sure. Accepting a hint is one step for Undo, and changes only the innermost trial's pencil. It crosses out no length and restores none, and the trial stays open and goes on trying its length, unless the room is solved.
23. **Doing what the hints say always leads to the answer,** whatever trials are open. The cat can't erase a locked mark, as that would break rules 15 and 16. So she looks for a wrong mark in the innermost trial first, then in the one outside it, and then among the sure marks. If the one that she rings is locked, she offers no **Erase it**, and says to keep or drop the trial, or both trials, and then erase it.
24. **One press opens or ends one trial at most,** however long it's held, and so does one double click or double tap. Two separate presses do two. Held arrow keys, Undo and Redo go on repeating.
25. **Two fingers zoom, and never leave a mark changed.** Once a second finger lands, on the room or beside it, the marks, Undo and Redo are as they were before the first did. Nothing is marked until all fingers have lifted.
26. **On a sideways phone,** such as 844×390 or 844×340, the whole room, the tools, the open trials and their endings are in sight together. The cat, the logs, the lengths and the inventory scroll beside the room, which keeps still. The cat scrolls back into sight for a hint, a locked mark or another room. This layout is for windows from 560 to 992 pixels wide and up to 480 high.
27. **Nothing loses its meaning in high contrast.** A crossed-out length is struck through, and the room keeps its own colors. In a log, a line runs under the runs that are done, a bar lies under the one in hand, and a clash is red.
28. **Each press of Hint announces the hint once,** with the cells that are still ringed and their marks. If one is already up, it's that same hint, even if you've chosen another log, and nothing else changes.

## Its limits

- Undo lasts only while you stay in the room, after Start over too.
- With reduced motion, the ride waits for its button.
- A hint's "could be" may name a length that the log rules out after a later tail.
- The layout needs a screen 360 pixels wide, and the letter keys need a Latin layout.
- A damaged save is set aside, and the rooms open blank.

## What's proved

- **Distances.** In every puzzle, each readable entry is the length of a run that crosses only floor and has a wall or furniture ahead of it. The runs start at the dock, with a right turn between each and the next.
- **The ghost.** Whatever the marks, its route crosses only cells that are marked as floor, and bumps only into walls and furniture that's marked or given. It goes on until the log ends, the next cell is undecided or the marks contradict the log, and it gives the right one of those as its reason.
- **No false alarms from a ghost.** If every mark is right, the ghost reports no conflict and stays on the real vacuum's route. That the cat doesn't object to the shape of rightly marked furniture is only tested.
- **Pieces.** A piece is only uncovered if it has its kind's shape, all of its cells are shaded, it's closed in, and no other shaded cell touches it. The pieces that are found and those that are missing add up to the inventory. That a finished piece does get uncovered before the room is solved is only tested.
- **Givens.** The docks and the pinned cells are given, and nothing else is. They agree with the room, and no change to the marks can alter one. Marking a cell changes no other.
- **Trials.** At most two are open. While one is open, the marks from before it can't be changed. Drop restores the marks and notes exactly as they were when it opened. Rule it out does the same, and crosses out just the length that was tried. Keep changes no mark or note, and a note changes no mark and no other note.
- **Lengths.** They're listed just when the ghost is waiting in a hidden run, smallest first, and are exactly those that rule 17 gives. If every mark is right, the true length is among them. Trying one opens a trial, marks the run's undecided cells as floor and its undecided bump as furniture, and changes no other cell. That you can't try one while it's crossed out, or while two trials are open, is only tested.
- **The solver.** Whatever it marks is true of every room that fits the clues. So if it decides every cell, there's just one answer.
- **One answer.** Every daily and surprise room has just one, because the solver checks each room as it's made. The house's rooms have one if the solver finishes them, and a test runs it on all twelve.
- **Winning.** A room counts as solved just when its shaded cells are exactly the inventory, in pieces that don't touch, and every log is true of it. In a room with one answer, that means shading the real furniture and nothing else. Filling in the floor then changes only undecided cells, and leaves no trial open.
- **Hints are true,** in a trial or out of one. If any mark is wrong, the hint is about a wrong mark, and the cat never calls a right one wrong. Otherwise, any step that she gives is true of the room, and is the one that the same marks would get if they were all sure. Any furniture that she points out is already shaded. That she always has a hint to give, that her reason is the right one, and that following her reaches the answer are only tested.
- **Accepting a hint** erases the one wrong mark, or gives each ringed cell the mark that its ring asks for and fills no other. In a trial, those marks go in the innermost trial's pencil. No note changes, and each trial stays open and goes on trying its length, unless the room is then solved.
- **Locked mistakes.** The cat never offers to erase a locked mark. She asks you to end just the trials that lock it, and only when none of their own pencil is wrong.
- **Unlocking.** A click and a hint count the same trials as locking a mark. Ending that many, in any way, unlocks it, and ending fewer doesn't. That the cat's words give that count is only tested.
- **The ride's route** has every run of every log, from its dock to its last entry.

The proofs leave three gaps, which only tests cover.

- **The page.** The proofs are about the rules, and not about what's drawn, spoken or saved. So they don't cover moving a ghost or the vacuum along its route, showing pencil and rings, the cat's words, Undo and Redo, Start over or a reload.
- **Finishing.** They don't say that the generator or the solver ever finishes.
- **A few definitions** are taken on trust, since the claims share them with the code: what's marked at a cell, which cells can be marked and which are locked, when a length can be tried or a trial ended, where a run ends and the next begins, how pieces are counted, and the table of their sizes. The tests check those against searches with their own vacuum, against a model of the trials as sheets of tracing paper, and against sizes that are written out.

## What's checked

The compiler keeps the secret room from the page. No other file can read a puzzle's room or a draft's, and a claim in app.stet says that nothing asks about it except by way of a hint. The limits in package.stet keep the solver to hints and the generator, and let only the toolbar and the shortcuts ask for a hint. That doesn't stop a view from reasoning for itself, or a person from reading the page's script.

Two rules are checked each time a room is made, and what's proved is that no room gets out without passing:

- Its furniture is whole pieces that don't touch. Any other room causes a panic.
- The solver can finish it, if it's generated. Otherwise the generator tries another.

## What's only tested

- That the solver finishes each room of the house, and that hints alone can finish a room from marks that are partly wrong, with no trial open, one or two, whether you keep or drop those that the cat says to end.
- That a room which keeps the rules is accepted, and that the generator finishes and follows its recipe. Outside the tests, it has made all 300,000 surprises and the daily rooms for a hundred years from 2027. The largest rooms took from a tenth to half a second each in Chromium, on the few that were timed.
- That the page draws the clues as they are. Distances, headings, docks, ghosts' letters, pins and the inventory are read back in the whole house, a daily room and a surprise of each size. Each kind of piece is measured on the screen, both ways round.
- That addresses keep their rooms. The tests hold fingerprints of the clues of 1,100 surprises of each size, the daily rooms of 2026 to 2029 and the house. slow/every_room.stet has those of all 300,000 surprises and the daily rooms to 2126, and is run by hand.
- That until a hint is asked for, the page shows and speaks only what the clues and the marks say, whether the marks are right or wrong.
- That trials and notes are saved exactly. The model's test saves and reloads after every step, and the page's tests add other rooms, a second tab and saves from before there were trials.
- Which unfinished shapes are crossed out, and the words of the cat, her hints and the ghosts.
- The labels and announcements for a screen reader, that each press of Hint puts the hint into the live regions afresh, and the letters of up to five ghosts on one cell.
- What a 390×780 phone shows, in the whole house, daily rooms and surprises of each size, each with its longest hints, in a trial and out of one, and with two trials and up to ten lengths. In a trial, a hint of three lines can push a second row of lengths partly out of sight, until **Got it** is tapped. That's with one set of fonts. With much larger text, the box that holds the cat and the logs scrolls.
- What a sideways phone shows at 844×390 and 844×340, in the whole house, a daily room and a surprise of each size, and the Ballroom from 640×300 to 932×430.
- That one press opens or ends one trial. Each of the trials' controls is tried with held keys, a double click, one that slips and a double tap.
- That two fingers zoom and mark nothing, in random gestures with several fingers on the room and beside it.
- What can be seen in Chromium's light and dark high contrast. A script compares pictures of the room, the lengths, the logs' entries, whatever is chosen, and the main screen's icons and focus rings.
- All else that the page draws and does: the ride's timing, the pointer and the keys, double clicks, the question before Start over, undo, saving and two tabs at once.

As a check on what the proofs mean by an answer, a search that shares no logic with the rules counts the answers to the whole house, to 35 daily rooms and to surprises of every size.

Nothing checks how the sounds sound, and nobody has tried the page with a screen reader.

## The code

| In site/src | What's there |
|-|-|
| rules/ | Plain types and functions, with all of the claims that are proved. Begin with vacuum, logbook, ghost and puzzle, and go on to solver and generator. Trials and notes are in worksheet, lengths and workings. The longer lemmas are in rules/proofs/ |
| The top folder | The page's state: the game, the ride, hints, the address and what's saved |
| views/ | The HTML and SVG, each file with its own style sheet |

The scripts in test/ drive Chromium themselves, for what a page test can't see: the zoom, high contrast, and when a live region changes.

A change to the generator or the solver can change the room that an old link leads to. The tests that watch for that are in rules/published.tests. After any change to the generator, the recipes or the solver, run slow/every_room.stet too, as its first lines say.

The page uses Stet's look, icons, dialogs, toasts, tooltips, shortcuts and undo. It leaves two parts that might have fitted. Tabs show one panel at a time, and the logs have to be read side by side. On a phone they would also hide the inventory in rooms that have space for it. The list keys move along one axis, and the room has two.

# The Cat's Cleaning Log

This is a logic puzzle in a web page. A robot vacuum rolls straight until it bumps into something, turns right, and logs how many cells it traveled. Biscuit the cat rides it, and her tail covers some of the numbers. From the logs and a short inventory of sofas and tables, you work out where the furniture stands, and a solved room gets a full ride.

A house of twelve rooms teaches the game. After that there's a daily room, and surprise rooms in three sizes.

## Run it, and solve the Hallway

You need Stet, and node 22.15 or later. Run this in the project's folder, and open http://127.0.0.1:8080/?room=hallway.

    stet run

The vacuum starts from its dock at row 4, column 4, counting from the top left. Its log reads left 2, up 3, right 3, down 2, left 3. A drag marks floor, and a right click marks furniture.

1. Drag 2 cells left from the dock. The vacuum bumped into something there, so right-click row 4, column 1.
2. Drag 3 cells up from row 4, column 2. That run ends at the wall.
3. Drag 3 cells right from row 1, column 2, to the next wall.
4. Drag 2 cells down from row 1, column 5, and right-click row 4, column 5.
5. Drag 3 cells left from row 3, column 5, and right-click row 3, column 1.

You've found the loveseat and the side table, so the lights come on and Biscuit takes her ride. **How to play**, at the top of the page, explains the other tools and lists the keys.

## The rules that it keeps

### The puzzle

- Every readable distance is the exact number of cells traveled before a bump. The cell that a run starts in isn't counted, so a run can be 0.
- Pieces are rectangles that may stand either way round, and they never touch, even at a corner. A piece loses its dust sheet once you've closed it in with floor.
- The docks and any pinned furniture are given, and can't be changed.
- Every room has one answer, which can be reasoned out. It's solved once the shaded cells make up the inventory and fit every log, and the rest is then filled in as floor.
- Each log has a ghost, which stops at the first undecided cell, or where your marks contradict its log. Where ghosts share a cell, every letter can be read, and the chosen ghost is in front.
- Until you ask for a hint, nothing that's shown or spoken tells you more than the clues and your own marks do. So a ghost never reveals furniture that you haven't marked or been given.

### Marking and Undo

- A click marks a cell with the brush, or clears it if it already has that mark. A right click uses the other brush.
- A drag marks the cell that it starts on. After that it passes over earlier marks and fills only undecided cells, unless the brush is the eraser.
- One step for Undo is a click, a drag, an accepted hint, a note, or a trial's opening or ending. A double click on Undo is two steps.
- **Start over** asks first in an unsolved room, even if there's only a trial or a note to erase. Keeping the marks is the default, and Escape keeps them. After a yes, Undo brings back the marks, trials and notes. A solved room starts over at once.
- A held key, a double click or a double tap opens or ends one trial at most, while two separate presses do two. Held arrows, Undo and Redo go on repeating.
- A double click never says yes to Start over, and doesn't mark a cell that its first half has uncovered.
- Two fingers zoom. Once a second finger lands, on the room or beside it, the marks, Undo and Redo are as they were before the first did. Nothing is marked until all fingers have lifted.

### Trials and locked marks

- **Try** opens a trial, whose marks are in hatched pencil. A second, with dotted pencil, can be opened inside it, but no third.
- Ghosts, logs, dust sheets, the inventory and the cat all treat pencil as any other mark. If it solves the room, every trial is kept.
- **Keep** hands the innermost trial's marks and notes to the trial outside it, or makes them sure. **Drop** leaves them exactly as they were when the trial opened, even across a reload.
- Marks from before a trial are locked, so no drag or hint changes them. If you click one, or a hint finds that one is wrong, the cat says whether to end this trial or both, and doesn't offer to erase it. Ending the trials that she names always unlocks it.

### Lengths under a tail

- While the chosen ghost waits in a hidden run, the run's possible lengths are listed, smallest first. A length is listed if it stays in the room, crosses no marked furniture and has no marked floor just past its end. So if your marks are right, the true length is there.
- Trying a length opens a trial, and pencils in just that run and its bump. The trial goes on trying that length even if you change its pencil, or keep a second trial into it. **Rule it out** drops the trial, and crosses the length out outside it.
- A crossed-out length is only your note. It stays listed, can't be tried until it's restored, is never checked, and changes no mark, ghost or hint. It belongs to that entry of that log, even if your marks later start the run from another cell.

### Hints

- **Hint** rings a wrong mark if there is one, looking from the innermost trial outward. Otherwise it rings and explains the easiest next step, which is the same in pencil as with sure marks. Doing what the hints say always leads to the answer.
- Each ring shows, by more than color, the mark that accepting the hint puts there. If the cat speaks of one dust sheet or piece, she points it out and gives its place.
- In a trial, accepting a hint changes only the innermost pencil. No note changes, and the trial stays open and goes on trying its length, unless the room is solved.
- A step stays up while you mark its cells as it says. Any other change to the marks puts a hint away, and so do opening or ending a trial, Undo, Redo and a change in another tab.
- A click on a locked mark leaves a hint's rings up. Its words and buttons come back at the next press in the room or on Hint.
- Each press of Hint announces the hint once, with the cells that are still ringed and their marks. If one is already up, it's that same hint, even if you've chosen another log, and nothing else changes.

### Links and saves

- The address names the room. A daily or surprise address always leads to the same room, with the same logs, tails and pins.
- Each room's marks, trials and notes are saved in the browser, and marks that were saved before there were trials open as sure ones. When two tabs save one room at the same instant, the later save may win.

### Screens and screen readers

- A 390×780 phone shows the whole room, the open trials and their endings, with no scrolling. With them it shows a hint and its log, an objection, or after one tap the inventory. The lengths are in sight too, unless the inventory is up or a long hint needs their space, and one tap puts either away. A new hint about a log, or another room, also brings the logs back.
- The room doesn't move when the cat speaks, or when trials and lengths come and go.
- A window that's 560 to 992 pixels wide and up to 480 high is laid out as a sideways phone. The room, the tools, the trials and their endings keep still and in sight, and the rest scrolls beside them. The cat scrolls back into sight for a hint, a locked mark or another room.
- The game can be played by ear. A screen reader is told a hint's cells and their marks, which shapes are crossed out, where the ghosts stand, and the number beside a tail, as what your marks give.
- Nothing loses its meaning in high contrast. A crossed-out length is struck through, and the room keeps its own colors. In a log, a line runs under the runs that are done, a bar lies under the one in hand, and a clash is red.

## Its limits

- Undo lasts only while you stay in the room, after Start over too.
- With reduced motion, the ride waits for its button.
- A hint's "could be" may name a length that the log rules out after a later tail.
- The layout needs a screen 360 pixels wide, and the letter keys need a Latin layout.
- A damaged save is set aside, and the rooms open blank.

## What's proved

- Every readable distance is true of its room.
- A ghost crosses only marked floor, bumps only into walls and marked or given furniture, and stops for the right reason. If every mark is right, it stays on the vacuum's route and reports no conflict.
- A piece is only uncovered if it has its kind's shape, is all shaded, is closed in and touches no other.
- The given cells agree with the room. No change to the marks alters one of them or a locked mark, and at most two trials are open.
- Drop restores the marks and notes exactly, and Rule it out also crosses out just the length that was tried. Keep changes no mark or note, and a note changes no mark.
- The listed lengths are exactly those that the rule above gives, and include the true one if every mark is right. Trying one marks only its run and its bump.
- Whatever the solver marks is true of every room that fits the clues. So a room that it finishes has just one answer.
- A room counts as solved just when its shaded cells are the inventory, in pieces that don't touch, and every log is true of it. The ride's route has every run of every log.
- A hint is about a wrong mark just when there is one, and any step that it gives is true of the room. Accepting it marks the ringed cells as they show, and fills no other.
- A click and a hint count the same trials as locking a mark. Ending that many unlocks it, ending fewer doesn't, and a hint never counts a trial whose own pencil is wrong.

Two rules are checked each time that a room is made, and what's proved is that no room gets out without passing. Its furniture has to be whole pieces that don't touch, and if it's a daily or surprise room, the solver has to finish it.

The compiler checks that nothing asks about the secret room except by way of a hint, and package.stet keeps the solver to hints and the generator. That doesn't stop a view from reasoning for itself, or a person from reading the page's script.

## What's only tested

- The proofs don't reach the page. So all that's drawn, spoken or saved is only tested, and so are the cat's words and buttons, the pointer, the keys, Undo and Start over. The tests play the example above too.
- The proofs share a few definitions with the code, such as which cells are locked, when a length can be tried, where a run ends and how large each piece is. The tests check those against two searches with their own vacuum, a model of the trials as tracing paper, and sizes that are written out.
- Only tests show that the generator and the solver finish, that a generated room follows its recipe, and that each room of the house has one answer. They also show that a finished piece does get uncovered, and that the cat never objects to right marks.
- That the cat always has a hint, that her reason is the right one, and that following her reaches the answer are tested from marks that are partly wrong, in trials and out of them.
- Fingerprints watch the old links of the house, 3,300 surprises and the daily rooms of 2026 to 2029.
- The phone's layouts are measured in the whole house, a daily room and a surprise of each size, with one set of fonts. With much larger text, the box that holds the cat and the logs scrolls.

The page has only been tried in Chromium, and Stet's pages are experimental. Nobody has tried it with a screen reader, and nothing checks how the sounds sound.

## The code

    stet run --watch    # serves the page, and follows your edits
    stet prove          # proves the claims
    stet test           # runs the tests, some of them in Chromium
    stet test --scripts # also runs the scripts in test/, which need Python and Chromium
    stet release        # writes the site to site/dist

| Where | What's there |
|-|-|
| site/src/rules/ | These are plain types and functions, with all of the proved claims. Begin with vacuum, logbook, ghost and puzzle. Trials and notes are in worksheet, and the words are in commentary and wording. |
| site/src/ | This is the page's state, which begins in game. What counts as one press is in presses, and what puts a hint away is in hinting. The page tests share their helpers in playing.tests. |
| site/src/views/ | These draw the HTML and SVG, each with its own style sheet. |
| site/layout.css | This sets out the three layouts, and what yields to what on a phone. |
| test/ | These scripts drive Chromium for what a page test can't see: the zoom, high contrast and announcements. |

A change to the generator, its recipes or the solver can change the room that an old link leads to. The tests in rules/published.tests watch for that. After such a change, also run slow/every_room.stet as its first lines say, since it covers all 300,000 surprises and the daily rooms to 2126.

The spec functions, the two searches, the tracing-paper model and the ghost in secrecy.tests repeat some of the rules on purpose. Keep them apart from the code that they check.

The page uses Stet's look, icons, dialogs, toasts, tooltips, shortcuts and undo. It leaves two parts that might have fitted. Tabs show one panel at a time, and the logs have to be read side by side. The list keys move along one axis, and the room has two.

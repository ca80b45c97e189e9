# The Cat's Cleaning Log

A logic puzzle in a web page. A robot vacuum rolls straight until it bumps into something, turns right, and logs how many cells it traveled. Biscuit the cat rides it, and her tail covers some of the numbers. From the logs and a short inventory of sofas and tables, you work out where the furniture stands. A solved room gets a full ride.

There's a house of twelve rooms that teaches the game, a daily room, and surprise rooms in three sizes. The address names the room, so you can send one to a friend. Your marks are kept in the browser.

    stet run --watch    # serves it at http://127.0.0.1:8080
    stet prove          # proves the claims
    stet test           # runs the tests, some of them in Chromium
    stet release        # writes the site to site/dist

It's written in Stet, whose pages are experimental. It has only been tried in Chromium.

## How to play

- Click or drag to mark cells as floor or furniture, and click a mark to clear it. A right click uses the other brush.
- Each log has a ghost, which follows it as far as your marks allow. Click a log to bring its ghost forward.
- A piece of furniture loses its dust sheet once you've closed it in with floor.
- **Hint** rings the easiest next step and explains it. If one of your marks is wrong, it rings that instead.
- In the room, the arrow keys move, F marks floor, X marks furniture and Delete erases. **How to play** lists the other keys.

## The rules that it keeps

The brief gives the first two. The rest are decisions that it left open.

1. Every readable distance is the exact number of cells traveled before a bump. The cell that a run starts in isn't counted, so a run can be 0.
2. The ghost stops at the first undecided cell, and never reveals furniture that you haven't marked or been given. It also stops where your marks contradict its log.
3. Pieces are rectangles that may stand either way round, and they never touch, even at a corner.
4. The docks, and any furniture that's pinned, are given and can't be changed.
5. Every room has one answer, which can be reasoned out.
6. A room is solved once the shaded cells make up the inventory and fit every log. The rest is then filled in as floor.

## What's proved

- **Distances.** In every puzzle, each readable entry is the length of a run that crosses only floor and has no floor ahead of it. The runs start at the dock, with a right turn between each and the next.
- **The ghost.** Whatever the marks, its trail crosses only cells that are marked as floor, and bumps only into walls and furniture that's marked or given. It goes on until the log ends, the next cell is undecided or the marks contradict the log, and it gives the right one of those as its reason. The trail is worked out from the marks and the log alone.
- **No false alarms.** If every mark is right, the ghost reports no conflict and stays on the real vacuum's route.
- **Givens.** They agree with the room, and no change to the marks can alter one. Marking a cell changes no other.
- **No false wins on the logs.** A room only counts as solved if every log is true of it.

The proofs cover calls that return. They take on trust the few lines that say which cell is ahead and what's marked there, which the tests compare with a separate vacuum.

That the solver can finish a generated room is checked each time one is made, and what's proved is that no room gets out without passing that check.

## What's only tested

- That the solver's steps are right, and so that a room has just one answer. The solver is compared with an exhaustive search on rooms of up to 7×7. For larger ones, the tests only check that it arrives at the real room.
- That a right answer is accepted, and that pieces are recognized and counted against the inventory.
- That hints alone can finish a room, from marks that are partly wrong.
- That the generator finishes. The largest rooms took under a fifth of a second each in Chromium, on the few that were timed.
- All that the page draws and does: the logs, the ghosts, the ride, the pointer and the keys, undo, saving and two tabs at once.

Nothing checks how the sounds sound, and nobody has tried the page with a screen reader.

## The code

| In site/src | What's there |
|-|-|
| rules/ | Plain types and functions, with all of the claims. Begin with vacuum, logbook, ghost and puzzle, and go on to solver and generator |
| The top folder | The page's state: the game, the ride, hints, the address and what's saved |
| views/ | The HTML and SVG, each file with its own style sheet |

A generated room is known only by its seed, so a change to the generator or the solver can change the room that an old link leads to. A test in rules/catalog.tests watches a few of them.

The page uses Stet's look, icons, dialogs, toasts, tooltips, shortcuts and undo. It leaves two parts that might have fitted. Tabs show one panel at a time, and the logs have to be read side by side. The list keys move along one axis, and the room has two.

// What the keys do. The shortcuts work anywhere on the page, and the room's grid hears its own.
import widgets/shortcuts { Command }
import ./game
import ./hinting
import ./rules/geometry { Cell }
import ./rules/plan { Mark }
import ./rules/worksheet { Ending }

pub type Action =
  | brush(Mark)
  | tap(Cell, Mark)
  | next_log
  | undo
  | redo
  | hint
  | open_trial
  | end_trial(Ending)

// Whether a held key goes on acting. A second tap would clear the mark that the first one made.
fn Action.repeats(self) -> Bool {
  match self {
    :tap(_, :floor | :furniture) | :hint | :open_trial | :end_trial(_) => false
    :tap(_, :undecided) | :brush(_) | :next_log | :undo | :redo => true
  }
}

pub const all: List<Command<Action>> = [
  Command { id: :brush(:floor), label: "Floor brush", keys: "1" },
  Command { id: :brush(:furniture), label: "Furniture brush", keys: "2" },
  Command { id: :brush(:undecided), label: "Eraser", keys: "3" },
  Command { id: :next_log, label: "Next log", keys: "l" },
  Command { id: :hint, label: "Hint", keys: "h" },
  Command { id: :open_trial, label: "Try in pencil", keys: "t" },
  Command { id: :end_trial(:keep), label: "Keep the trial", keys: "k" },
  Command { id: :end_trial(:drop), label: "Drop the trial", keys: "d" },
  Command { id: :end_trial(:rule_out), label: "Rule its length out", keys: "r" },
  Command { id: :undo, label: "Undo", keys: "mod+z" },
  Command { id: :redo, label: "Redo", keys: "mod+shift+z" },
]

var listener = shortcuts.Listener()

pub fn hear(event: KeyEvent) {
  if @listener.press(event, all) is some(pressed) { perform(pressed, event) }
}

pub fn perform(pressed: Action, event: KeyEvent) {
  if event.repeat and not pressed.repeats() { return }
  match pressed {
    :brush(mark) => game.choose_brush(mark)
    :tap(cell, mark) => game.tap(cell, mark)
    :next_log => game.choose_log((game.chosen_log + 1) % game.clues.logs.size)
    :undo => game.undo_step()
    :redo => game.redo_step()
    :hint => hinting.ask()
    :open_trial => game.open_trial()
    :end_trial(ending) => game.end_trial(ending)
  }
}

// What the cat says when she's prompted: the hint that the player has asked for, and her refusal to
// change a locked mark.
import ./desk
import ./game
import ./rules/geometry { Cell }
import ./rules/hints { Hint, hint_for }

pub var shown: Hint? = none
pub var times_asked = 0
pub live rings = @shown?.rings(game.worksheet.marks) else []
pub live subject = @shown?.subject(game.worksheet.marks) else []

// The locked cell that she's speaking of. Her words about it cover a hint's, but not its rings.
pub var refusal: Cell? = none

pub type Fate = stays | stays_if_followed | goes

// Nothing but this puts a hint or a refusal away. A stroke is only made if it ends with a change.
// The worksheet is replaced when a trial opens or ends, and by an accepted hint, Undo, Redo, Start
// over, another tab and another room. The last row is an Undo or a Redo that does nothing.
pub table Occasion   | hint: Fate         | refusal: Fate {
  hint_asked         | :stays             | :goes
  got_it             | :goes              | :stays
  stroke_begun       | :stays             | :goes
  stroke_made        | :stays_if_followed | :goes
  note_made          | :stays             | :stays
  worksheet_replaced | :goes              | :goes
  no_step_to_take    | :goes              | :stays
}

pub fn react_to(occasion: Occasion) {
  if occasion.refusal == :goes { @refusal = none }
  if occasion.hint == :goes or (occasion.hint == :stays_if_followed and not is_being_followed()) {
    @shown = none
  }
}

// The marks are as the hint says so far, and it still has more to say.
fn is_being_followed() -> Bool {
  hint = @shown else return false
  hint.is_being_followed(game.worksheet.marks) and not @rings.is_empty() and not game.is_solved
}

// With a hint up, this only has the cat say it again.
pub fn ask() {
  game.end_stroke()
  if game.is_solved { return }
  react_to(:hint_asked)
  desk.show_cat()
  @times_asked += 1
  if @shown is not none { return }
  @shown = hint_for(game.puzzle, game.worksheet, game.chosen_log)
  if @shown?.log() is some(log) {
    game.choose_log(log)
    desk.raise_inventory(false)
  }
}

pub fn accept() {
  hint = @shown else return
  var hinted = copy game.worksheet
  hint.apply(edit hinted)
  game.replace_worksheet(hinted)
}

pub fn refuse(locked: Cell) {
  @refusal = locked
  desk.show_cat()
}

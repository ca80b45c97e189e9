// The hint that's on show, if the player has asked for one.
import ./desk
import ./game
import ./rules/hints { Hint, hint_for }

pub var shown: Hint? = none
pub var times_asked = 0
pub live rings = @shown?.rings(game.worksheet.marks) else []
pub live subject = @shown?.subject(game.worksheet.marks) else []

// With a hint up, this only has the cat say it again.
pub fn ask() {
  game.end_stroke()
  if game.is_solved { return }
  game.forget_refusal()
  desk.show_cat()
  @times_asked += 1
  if @shown is not none { return }
  @shown = hint_for(game.puzzle, game.worksheet, game.chosen_log)
  if @shown?.log() is some(log) {
    game.choose_log(log)
    desk.raise_inventory(false)
  }
}

pub fn accept() {
  hint = @shown.take() else return
  var hinted = copy game.worksheet
  hint.apply(edit hinted)
  game.replace_worksheet(hinted)
}

pub fn dismiss() { @shown = none }

pub fn drop_if_stale() {
  hint = @shown else return
  if not hint.is_being_followed(game.worksheet.marks) or @rings.is_empty() or game.is_solved {
    dismiss()
  }
}

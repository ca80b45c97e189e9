// The room that's being played, its worksheet, and the steps that change that.
import extra/undo
import ./address
import ./frames { prefers_stillness }
import ./hinting { Occasion }
import ./progress
import ./ride
import ./rules/catalog { RoomId }
import ./rules/furniture
import ./rules/geometry { Cell }
import ./rules/ghost
import ./rules/lengths
import ./rules/plan { Mark }
import ./rules/stroke { Stroke }
import ./rules/worksheet { Ending, Guess, Worksheet }
import ./sound

pub var room = address.first_room()
pub live puzzle = @room.puzzle()
pub live clues = @puzzle.clues
pub var worksheet = saved_worksheet()
pub var chosen_log: Size = 0
pub var brush = Mark.floor
pub var history = undo.History<Worksheet>.new()
var stroke: Stroke? = none

pub live trails = @clues.logs.map(log => ghost.follow(@worksheet.marks, log))

pub live ghost_cells =
  List.filled_by(@trails.size, log => ghost.resting_cell(@clues.logs[log], @trails[log]))

pub live hidden_run = lengths.hidden_run(@worksheet.marks, @clues.logs, @chosen_log)
pub live survey = furniture.survey(@worksheet.marks, @clues.inventory)
pub live is_in_trial = not @worksheet.trials.is_empty()
pub live is_blank = @worksheet == Worksheet(@clues.givens)

// A stroke may pass through the answer on its way, so it's only judged once it has ended.
pub live is_solved = @stroke is none and @clues.are_met_by(@worksheet.marks)

fn saved_worksheet() -> Worksheet { progress.worksheet_of(@room, @clues) }

pub fn enter(next: RoomId) {
  end_stroke()
  @room = next
  @chosen_log = 0
  @brush = :floor
  load_worksheet()
}

// Another tab has saved something, which may be this room's worksheet.
pub fn take_saved_worksheet() {
  if saved_worksheet() != @worksheet { load_worksheet() }
}

// What's loaded isn't a step: it can't be undone, isn't saved again, and starts no ride.
fn load_worksheet() {
  @stroke = none
  @worksheet = saved_worksheet()
  @history.clear()
  hinting.react_to(:worksheet_replaced)
  ride.stop()
}

// Each step that the player takes, undoes or redoes ends here.
fn settle(occasion: Occasion) {
  hinting.react_to(occasion)
  if occasion != :note_made { check_for_answer() }
  progress.save(@room, @worksheet, @is_solved)
}

fn check_for_answer() {
  ride.stop()
  if not @is_solved { return }
  @worksheet.finish()
  sound.fanfare()
  if not prefers_stillness() { ride.start() }
}

pub fn choose_log(log: Size) { @chosen_log = log }
pub fn choose_brush(mark: Mark) { @brush = mark }

// A stroke marks the worksheet as it goes, but only becomes a step once it has ended.
pub fn begin_stroke(cell: Cell, mark: Mark) {
  end_stroke()
  hinting.react_to(:stroke_begun)
  if @clues.logs.find_where(log => log.dock.cell == cell) is some(log) { choose_log(log) }
  if not @is_solved { @stroke = Stroke.begin(edit @worksheet, cell, mark) }
}

pub fn extend_stroke(cell: Cell) {
  if edit @stroke is some(stroke) { stroke.move_to(edit @worksheet, cell) }
}

// The player has let go, so a stroke that hasn't moved is a tap.
pub fn release_stroke() {
  if @stroke is some(stroke) { stroke.finish(edit @worksheet) }
  if @stroke?.tapped() is some(cell) and @worksheet.is_locked(cell) { hinting.refuse(cell) }
  end_stroke()
}

pub fn tap(cell: Cell, mark: Mark) {
  begin_stroke(cell, mark)
  release_stroke()
}

// Keeps what the stroke has marked so far, as one step. Every other step calls this first.
pub fn end_stroke() {
  ended = @stroke.take() else return
  if ended.before == @worksheet { return }
  @history.record(ended.before)
  found_before = furniture.survey(ended.before.marks, @clues.inventory).found
  if @survey.found.size > found_before.size and not @is_solved { sound.uncover() }
  settle(:stroke_made)
}

// Nothing has been recorded or saved yet, so it's as if the stroke had marked nothing.
pub fn cancel_stroke() {
  if @stroke.take() is some(canceled) { @worksheet = canceled.before }
}

pub fn undo_step() { retrace(() => @history.undo(edit @worksheet)) }
pub fn redo_step() { retrace(() => @history.redo(edit @worksheet)) }

fn retrace(take_step: fn() -> Bool) {
  end_stroke()
  if not @is_solved and take_step() {
    settle(:worksheet_replaced)
  } else {
    hinting.react_to(:no_step_to_take)
  }
}

pub fn replace_worksheet(next: Worksheet) {
  end_stroke()
  @history.change(edit @worksheet, (edit worksheet) => worksheet = next)
  settle(:worksheet_replaced)
}

pub fn erase_worksheet() { replace_worksheet(Worksheet(@clues.givens)) }

pub fn open_trial() { change_trials((edit worksheet) => worksheet.open_trial()) }

pub fn end_trial(ending: Ending) {
  change_trials((edit worksheet) => worksheet.end_trial(ending))
}

pub fn try_length(length: Size) {
  change_trials((edit worksheet) => {
    if @hidden_run is some(hidden) { hidden.try_length(edit worksheet, length) }
  })
}

// A key can ask for a change that the rules refuse, and that mustn't disturb a hint or the ride.
fn change_trials(change: fn(edit Worksheet)) {
  end_stroke()
  var next = copy @worksheet
  change(edit next)
  if next != @worksheet and not @is_solved { replace_worksheet(next) }
}

pub fn set_crossed_out(guess: Guess, is_crossed_out: Bool) {
  end_stroke()
  @history.change(
    edit @worksheet,
    (edit worksheet) => worksheet.set_crossed_out(guess, is_crossed_out),
  )
  settle(:note_made)
}

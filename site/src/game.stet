// The state of the room that's being played.
import extra/undo
import ./rules/catalog { RoomId }
import ./rules/furniture
import ./rules/geometry { Cell }
import ./rules/ghost
import ./rules/plan { Mark }
import ./rules/stroke { Stroke }
import ./rules/worksheet { Worksheet }

pub var room = RoomId.house(0)
pub live clues = @room.puzzle().clues
pub var sheet = Worksheet(@clues.givens)
pub var chosen_log: Size = 0
pub var brush = Mark.floor
pub var history = undo.History<Worksheet>.new()
var stroke: Stroke? = none

pub live trails = @clues.logs.map(log => ghost.follow(@sheet.marks, log))
pub live survey = furniture.survey(@sheet.marks, @clues.inventory)
pub live is_blank = @sheet.marks == @clues.givens

pub fn choose_log(log: Size) { @chosen_log = log }
pub fn choose_brush(mark: Mark) { @brush = mark }

pub fn press(cell: Cell, mark: Mark) {
  end_stroke()
  @stroke = Stroke.begin(edit @sheet, cell, mark)
  if @clues.logs.find_where(log => log.dock.cell == cell) is some(log) { choose_log(log) }
}

pub fn drag_to(cell: Cell) {
  if edit @stroke is some(stroke) { stroke.move_to(edit @sheet, cell) }
}

pub fn release() {
  if @stroke is some(stroke) { stroke.finish(edit @sheet) }
  end_stroke()
}

pub fn tap(cell: Cell, mark: Mark) {
  press(cell, mark)
  release()
}

// Keeps what the stroke has marked so far, as one step to undo.
pub fn end_stroke() {
  ended = @stroke.take() else return
  if ended.before != @sheet { @history.record(ended.before) }
}

pub fn undo_step() {
  end_stroke()
  @history.undo(edit @sheet)
}

pub fn redo_step() {
  end_stroke()
  @history.redo(edit @sheet)
}

pub fn start_over() {
  end_stroke()
  blank = Worksheet(@clues.givens)
  @history.change(edit @sheet, (edit sheet) => sheet = blank)
}

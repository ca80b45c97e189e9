// A clear grid of buttons that lies over the room's picture, and takes the pointer and the keys.
import browser
import ../commands
import ../game
import ../hinting
import ../presses
import ../rules/geometry { Cell, Heading }
import ../rules/plan { Mark }
import ../rules/wording { advice, cell_aloud, ghosts_aloud }

const main_button = 0
const right_button = 2

// The one cell that Tab stops at.
var cursor = Cell { x: 0, y: 0 }

// The press that began the stroke. No finger can begin another meanwhile.
var pointer: PointerEvent? = none

pub view CellGrid() {
  live marks = game.worksheet.marks
  live tab_stop = if @marks.has(@cursor) { @cursor } else { Cell { x: 0, y: 0 } }

  <div
    class="cells"
    role="grid"
    aria-label="The room"
    on.mount={
      presses.watch_releases()
      watch_fingers()
    }
    on.pointerdown={}
    on.pointermove={if @pointer?.id == event.id { game.extend_stroke(cell_under(event)) }}
    on.pointerup={if lifts_pointer(event) { game.release_stroke() }}
    on.pointercancel={if lifts_pointer(event) { game.end_stroke() }}
    on.contextmenu.prevent={}
  >
    for y in 0..@marks.height() {
      <div role="row">
        for x in 0..@marks.width {
          cell = Cell { x, y }
          <button
            id="cell-{x}-{y}"
            class="plain"
            role="gridcell"
            aria-label={label(cell)}
            tabindex={if cell == @tab_stop { 0 } else { -1 }}
            on.focus={@cursor = cell}
            on.pointerdown={press(event, cell)}
            // A click that no pointer made comes from Space, Enter or a screen reader.
            on.click={if event.click_count == 0 { game.tap(cell, game.brush) }}
            on.keydown={hear_key(event, cell)}
          ></button>
        }
      </div>
    }
  </div>
}

// Says all that the picture shows on a cell.
fn label(cell: Cell) -> Text {
  var parts: List<Text> = [cell_aloud(game.clues, game.worksheet, cell)]
  if game.survey.misfits.has(cell) { parts.push("crossed out") }
  if not game.is_solved and ghosts_aloud(game.ghost_cells, cell) is some(ghosts) {
    parts.push(ghosts)
  }

  if hinting.subject.has(cell) { parts.push("pointed out by the hint") }
  if hinting.rings.first_where(ring => ring.cell == cell) is some(ring) {
    parts.push("hint: {advice(ring.mark)}")
  }

  parts.join(", ")
}

fn press(event: PointerEvent, cell: Cell) {
  if event.touch and @pointer is not none { return }
  if event.button != main_button and event.button != right_button { return }
  if presses.is_stray(event) { return }
  @pointer = event
  mark = if event.button == right_button { other_brush(game.brush) } else { game.brush }
  game.begin_stroke(cell, mark)
}

fn other_brush(brush: Mark) -> Mark {
  if brush == :furniture { :floor } else { :furniture }
}

fn lifts_pointer(event: PointerEvent) -> Bool {
  if @pointer?.id != event.id { return false }
  @pointer = none
  true
}

// Two fingers are for zooming, wherever the other one is. A finger's touchstart comes straight
// after its pointerdown, so this also takes back any stroke that a later one begins. Pointer events
// wouldn't do, since they forget the fingers that the browser has taken over.
fn watch_fingers() {
  document.on_touchstart(event => {
    if event.touches.size > 1 and @pointer?.touch == true {
      @pointer = none
      game.cancel_stroke()
    }
  })
}

// Past the edge of the room, this is a cell of the wall.
fn cell_under(event: PointerEvent) -> Cell {
  Cell {
    x: index_along(event.x / event.width, game.worksheet.marks.width),
    y: index_along(event.y / event.height, game.worksheet.marks.height()),
  }
}

fn index_along(fraction: F64, count: Size) -> Int {
  (fraction * F64(count)).floor().to_int_clamped(-1, count)
}

fn hear_key(event: KeyEvent, cell: Cell) {
  if event.ctrl or event.meta or event.alt { return }
  match event.key {
    "ArrowUp" => move_focus(cell, :north)
    "ArrowRight" => move_focus(cell, :east)
    "ArrowDown" => move_focus(cell, :south)
    "ArrowLeft" => move_focus(cell, :west)
    "f" | "F" => commands.perform(:tap(cell, :floor), event)
    "x" | "X" => commands.perform(:tap(cell, :furniture), event)
    "Delete" | "Backspace" => commands.perform(:tap(cell, :undecided), event)
    else => return
  }

  event.prevent_default()
}

fn move_focus(from: Cell, heading: Heading) {
  to = from.moved(heading, 1)
  if game.worksheet.marks.has(to) { Window.focus("cell-{to.x}-{to.y}") }
}

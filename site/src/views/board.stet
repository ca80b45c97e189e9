// The room, as far as the player has worked it out.
import ../game
import ./cell_grid { CellGrid }
import ./dust_sheets { DustSheets, Pins }
import ./floor { Docks, Floor }
import ./ghosts { Ghosts }
import ./hint_lights { HintLights }
import ./joyride { Joyride }
import ./pencil { PencilMarks }
import ./pieces { Pieces }
import ./placing { cell_size }

pub view Board() {
  live marks = game.worksheet.marks
  live (columns, rows) = (@marks.width, @marks.height())
  live view_box = "0 0 {@columns * cell_size} {@rows * cell_size}"

  <div
    class="walls"
    class.solved={game.is_solved}
    style.--columns="{@columns}"
    style.--rows="{@rows}"
  >
    <svg class="still" viewBox={@view_box} aria-hidden="true">
      <Floor marks={@marks}/>
      <DustSheets marks={@marks} survey={game.survey}/>
      <Pieces pieces={game.survey.found} room={@marks}/>
      <PencilMarks worksheet={game.worksheet}/>
      if not game.is_solved { <Pins givens={game.clues.givens}/> }
      <Docks logs={game.clues.logs}/>
    </svg>
    // What moves has a layer of its own, so that the room isn't painted again at every frame.
    <svg class="moving" viewBox={@view_box} aria-hidden="true">
      if game.is_solved {
        <Joyride/>
      } else {
        <Ghosts key={game.room.slug()}><HintLights/></Ghosts>
      }
    </svg>
    <CellGrid/>
  </div>
}

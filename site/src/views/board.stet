// The room, as far as the player has worked it out.
import ../game
import ./cell_grid { CellGrid }
import ./dust_sheets { DustSheets, Pins }
import ./floor { Docks, Floor, cell_size }
import ./ghosts { Ghosts }
import ./pieces { Pieces }

pub view Board() {
  live marks = game.sheet.marks
  live (columns, rows) = (@marks.width, @marks.height())

  <div class="walls" style.--columns="{@columns}" style.--rows="{@rows}">
    <svg viewBox="0 0 {@columns * cell_size} {@rows * cell_size}" aria-hidden="true">
      <Floor marks={@marks}/>
      <DustSheets marks={@marks} survey={game.survey}/>
      <Pieces pieces={game.survey.found} room={@marks}/>
      <Pins givens={game.clues.givens}/>
      <Docks logs={game.clues.logs}/>
      <Ghosts key={game.room.slug()}/>
    </svg>
    <CellGrid/>
  </div>
}

// The room, as far as the player has worked it out.
import ../game
import ./floor { Docks, Floor, cell_size }

pub view Board() {
  live (columns, rows) = (game.sheet.marks.width, game.sheet.marks.height())

  <div class="walls" style.--columns="{@columns}" style.--rows="{@rows}">
    <svg viewBox="0 0 {@columns * cell_size} {@rows * cell_size}" aria-hidden="true">
      <Floor marks={game.sheet.marks}/>
      <Docks logs={game.clues.logs}/>
    </svg>
  </div>
}

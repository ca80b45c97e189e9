// Lights up the cells that a hint is about, without saying what they are.
import ../hinting
import ./placing { centered_on }

pub view HintLights() {
  for cell in hinting.lit_cells key (cell.x, cell.y) {
    <rect
      class="light"
      x="-44"
      y="-44"
      width="88"
      height="88"
      rx="14"
      transform={centered_on(cell)}
    />
  }
}

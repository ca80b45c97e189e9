// The bottom layers of the room's picture.
import ../rules/logbook { Logbook }
import ../rules/plan { Plan }
import ../rules/wording { log_letter }
import ./placing { cell_size, centered_on }

// Boards run under the whole room, and darkness lies over each cell that's still undecided.
pub view Floor(marks: Plan) {
  <Patterns/>
  <rect width="100%" height="100%" fill="url(#boards)"/>
  for cell in marks.cells() key (cell.x, cell.y) {
    <rect
      class="darkness"
      class.lifted={not marks.is_undecided(cell)}
      x={cell.x * cell_size}
      y={cell.y * cell_size}
      width={cell_size}
      height={cell_size}
    />
  }
  <Moonlight width={marks.width * cell_size} height={marks.height() * cell_size}/>
  <rect width="100%" height="100%" fill="url(#grid)"/>
}

// It slants in from the window in the top wall. Its edges are soft, so that it isn't taken for a
// mark.
view Moonlight(width: Int, height: Int) {
  <svg width={width} height={height} viewBox="0 0 100 100" preserveAspectRatio="none">
    <path class="moonlight" d="M54 0h14L34 95H8ZM70 0h14L64 95H38Z" fill="url(#fading)"/>
  </svg>
}

view Patterns() {
  <defs>
    <pattern id="boards" width="300" height="100" patternUnits="userSpaceOnUse">
      <rect class="board" width="300" height="100"/>
      <path class="dark-board" d="M0 25h170v25H0ZM130 75h170v25H130ZM230 0h70v25h-70Z"/>
      <path class="seams" d="M0 25h300M0 50h300M0 75h300M230 0v25M170 25v25M60 50v25M130 75v25"/>
    </pattern>
    <pattern id="grid" width="100" height="100" patternUnits="userSpaceOnUse">
      <rect class="grid-line" width="100" height="100"/>
    </pattern>
    <linearGradient id="fading" x2="0" y2="1">
      <stop stop-color="#dfe6ff" stop-opacity="0.3"/>
      <stop offset="1" stop-color="#dfe6ff" stop-opacity="0"/>
    </linearGradient>
  </defs>
}

pub view Docks(logs: [Logbook]) {
  for index, log in logs key index {
    <g class="dock log-{index}" transform={centered_on(log.dock.cell)}>
      <rect class="pad" x="-42" y="-42" width="84" height="84" rx="16"/>
      <path
        class="way"
        d="M-16 0H20M6-15L21 0L6 15"
        transform="rotate({log.dock.heading.degrees})"
      />
      <Tag log={index}/>
    </g>
  }
}

// A log's letter, in the corner of the cell, for anyone who can't go by its color.
pub view Tag(log: Size) {
  <circle class="tag" cx="-31" cy="-31" r="16"/>
  <text x="-31" y="-31">{log_letter(log)}</text>
}

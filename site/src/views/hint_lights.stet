// Rings the cells that a hint is about, each with the sign of the mark that it wants.
import ../hinting
import ../rules/geometry { Cell, Heading }
import ./placing { centered_on }
import ./sign { Sign }

pub view HintLights() {
  if not hinting.subject.is_empty() { <Subject cells={hinting.subject}/> }
  for ring in hinting.rings {
    <g class="light" transform={centered_on(ring.cell)}>
      if ring.mark == :undecided {
        // The sign keeps to a corner, so that the wrong mark and any ghosts can still be seen.
        <circle class="ring mistake" r="46"/>
        <g transform="translate(27 -27) scale(0.85)"><Sign mark={ring.mark}/></g>
      } else {
        <rect class="ring" x="-44" y="-44" width="88" height="88" rx="14"/>
        <Sign mark={ring.mark}/>
      }
    </g>
  }
}

// The sheet that the cat speaks of gets one dotted line round it all, and her paw on top.
view Subject(cells: [Cell]) {
  <g class="subject">
    for cell in cells key (cell.x, cell.y) {
      <g class="outline" transform={centered_on(cell)}>
        for heading in Heading.all if not cells.has(cell.moved(heading, 1)) {
          <path d="M50-50V50" transform="rotate({heading.degrees})"/>
        }
      </g>
    }
    <g class="paw" transform={centered_on(cells[0])}>
      <path d="M0-3C10-3 22 12 19 21C16 29 7 23 0 23C-7 23-16 29-19 21C-22 12-10-3 0-3Z"/>
      for (x, y) in [(-25, -5), (-10, -20), (10, -20), (25, -5)] key x {
        <ellipse cx={x} cy={y} rx="7.5" ry="9.5"/>
      }
    </g>
  </g>
}

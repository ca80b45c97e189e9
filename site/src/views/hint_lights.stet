// Rings the cells that a hint is about, each with the sign of the mark that it wants.
import ../hinting
import ./placing { centered_on }
import ./sign { Sign }

pub view HintLights() {
  for ring in hinting.rings {
    <g class="light" transform={centered_on(ring.cell)}>
      if ring.mark == :undecided {
        // The sign keeps to a corner, so that the wrong mark and any ghosts can still be seen.
        <circle class="ring mistake" r="46"/>
        <g transform="translate(27 -27) scale(0.85)"><Sign mark={ring.mark}/></g>
      } else {
        <rect class="ring" x="-44" y="-44" width="88" height="88" rx="14"/>
        <Sign mark={ring.mark}/>
      }
    </g>
  }
}

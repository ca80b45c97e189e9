// The picture of the ride: the real vacuum at last, with the cat on top.
import ../game
import ../ride
import ../rules/geometry { Cell }
import ../rules/tour { Position }
import ./cat { SittingCat, SleepingCat }
import ./placing { at_bump, centered_on, line_through, standing_at }

// A bit of fluff goes just before the vacuum's middle gets to it.
const suction_seconds = 0.1

pub view Joyride() {
  live scene = ride.tour.scene(ride.time)
  live visits = ride.tour.first_visits()

  for cell, time in @visits if ride.time < time - suction_seconds key (cell.x, cell.y) {
    <Fluff cell={cell}/>
  }
  for log, lap in ride.tour.laps if lap.start <= ride.time key log {
    points = line_through(lap.track.way_until(ride.time - lap.start))
    <g class="route log-{log}" class.chosen={log == game.chosen_log}>
      <polyline class="polish" points={points}/>
      <polyline class="line" points={points}/>
    </g>
  }
  <Vacuum position={@scene.vacuum}/>
  if ride.is_under_way { <Bump key={ride.bumps}/> }
  <g class="cat" transform={airborne(@scene.cat)}>
    if ride.is_under_way {
      <g class="jolt" key={ride.bumps}><SittingCat/></g>
    } else {
      <SleepingCat/>
    }
  </g>
}

// Things look larger as they rise, since the room is seen from above.
fn airborne(position: Position) -> Text {
  "{standing_at(position.spot)} scale({(1.0 + 0.6 * position.height).to_fixed(2)})"
}

view Fluff(cell: Cell) {
  <g transform="{centered_on(cell)} rotate({(cell.x * 67 + cell.y * 139) % 360})">
    <path
      class="fluff"
      d="M2-4a7 7 0 0 1 12-6a7 7 0 0 1 11 7a7 7 0 0 1-6 11a7 7 0 0 1-12 1a7 7 0 0 1-5-13Z"
    />
    <path class="crumbs" d="M-18 12h.1M-10-19h.1M-25-4h.1"/>
  </g>
}

view Vacuum(position: Position) {
  <g class="vacuum" transform="{airborne(position)} rotate({position.spot.degrees.to_fixed(0)})">
    <circle class="shell" r="43"/>
    <circle class="lid" r="31"/>
    <path class="bumper" d="M14-41A43 43 0 0 1 14 41"/>
    <circle class="lamp" cx="33" r="4.5"/>
  </g>
}

view Bump() {
  done = ride.runs_done[ride.lap]

  if done == 0 { return }
  <g transform={at_bump(ride.tour.laps[ride.lap].runs[done - 1])}>
    <path class="spark" d="M0-24V-48M-14-32L-28-50M14-26L28-44M0 24V48M-14 32L-28 50M14 26L28 44"/>
  </g>
}

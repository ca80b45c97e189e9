// The ghost vacuums. They're drawn from their legs alone, which never leave the marked floor.
import ../frames { each_frame, prefers_stillness }
import ../game
import ../rules/ghost { Leg }
import ../rules/track { Pace, Spot, Track }
import ./floor { Tag }
import ./placing { at_bump, centered_on, line_through, standing_at }

const pace = Pace { per_cell: 0.08, per_turn: 0.1 }

// Ghosts that share a cell take these places for their letters, as steps from the usual corner. The
// top right is left for the count.
const letter_places = [(0, 0), (0, 64), (64, 64), (0, 32), (32, 64)]

// The children are drawn over the ghosts, and under their letters.
pub view Ghosts(children: view()) {
  // How far each ghost has got along its track.
  var times = List.filled(game.trails.size, 0.0)
  live tracks = game.trails.map(legs => Track(legs[0].run.from, legs.map(leg => leg.run), pace))

  // The chosen ghost comes last, so that it's on top.
  live order =
    List.filled_by(game.trails.size, log => Size(log)).sorted_by(log => log == game.chosen_log)

  for log in @order {
    if game.trails.get(log) is some(legs) {
      <Ghost log={log} legs={legs} track={@tracks[log]} time={edit @times[log]}/>
    }
  }

  children()

  for log in @order {
    cell = game.ghost_cells[log]
    (across, down) = letter_places[game.ghost_cells[..log].count(other => other == cell)]
    <g
      class="ghost-letter log-{log}"
      transform="{standing_at(@tracks[log].spot_at(@times[log]))} translate({across} {down})"
    >
      <Tag log={log}/>
    </g>
  }
}

view Ghost(log: Size, legs: [Leg], track: Track, edit time: F64) {
  live has_arrived = @time >= track.duration()
  live is_chosen = log == game.chosen_log

  // When a mark is taken back the track gets shorter, and the clock goes back with it.
  task catch_up {
    run while @time != track.duration()

    if prefers_stillness() {
      @time = track.duration()
    } else {
      await each_frame(seconds => @time = min(@time + seconds, track.duration()))
    }
  }

  <g class="ghost log-{log}" class.chosen={@is_chosen}>
    <polyline class="trail" points={line_through(track.way_until(@time))}/>
    <Figure spot={track.spot_at(@time)}/>
    if @has_arrived and legs.last() is some(leg) { <Ending leg={leg} is_chosen={@is_chosen}/> }
  </g>
}

// It's drawn facing east, with its hem trailing behind.
view Figure(spot: Spot) {
  <g class="figure" transform={standing_at(spot)}>
    <g transform="rotate({spot.degrees.to_fixed(0)})">
      <g class="hover">
        <path
          class="body"
          d="M2-29A29 29 0 0 1 2 29H-28Q-38 26-28 15Q-22 10-31 5Q-38 0-31-5Q-22-10-28-15Q-38-26-28-29Z"
        />
        <path class="bumper" d="M17-31A35 35 0 0 1 17 31"/>
        <ellipse class="eye" cx="12" cy="-10" rx="6" ry="4.5"/>
        <ellipse class="eye" cx="12" cy="10" rx="6" ry="4.5"/>
      </g>
    </g>
  </g>
}

view Ending(leg: Leg, is_chosen: Bool) {
  if leg.is_conflict() {
    <g class="clash" transform={at_bump(leg.run)}>
      <path
        class="burst"
        d="M0-27L7-15L20-19L16-6L28 1L16 8L19 21L6 16L0 28L-7 16L-20 20L-16 7L-28 0L-16-7L-19-20L-6-15Z"
      />
      <path class="cross" d="M-7-7L7 7M7-7L-7 7"/>
    </g>
  } else if leg.outcome == :waiting and is_chosen {
    <g class="question" transform={centered_on(leg.run.beyond())}>
      <rect x="-39" y="-39" width="78" height="78" rx="14"/>
      <text>"?"</text>
    </g>
  }

  // The cells of the run in hand are numbered, to save counting them.
  if is_chosen and leg.outcome != :bumped {
    for step in 1..=leg.run.length {
      <text class="count" x="33" y="-33" transform={centered_on(leg.run.from.ahead(step))}>
        {step}
      </text>
    }
  }
}

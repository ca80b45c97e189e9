// The logs, as strips of the vacuum's paper tape.
import icons { Icon }
import ../game
import ../ride
import ../rules/geometry { Heading }
import ../rules/ghost { Leg }
import ../rules/logbook { Entry, Logbook }
import ../rules/wording { ghost_status, log_aloud, log_letter, place }
import ./cat { Tail }
import ./lengths { Lengths }

pub view Logs() {
  <section class="logs" aria-label="Cleaning logs">
    for index, log in game.clues.logs key index {
      <Strip index={index} log={log} legs={shown_legs(index)}/>
    }
    if not game.is_solved {
      <Status/>
      <Lengths/>
    }
  </section>
}

// In a solved room the logs keep pace with the ride, and not with the ghosts.
fn shown_legs(log: Size) -> List<Leg> {
  legs = game.trails[log]
  if game.is_solved { legs[..ride.runs_done[log]].list() } else { legs }
}

view Status() {
  chosen = game.chosen_log
  legs = game.trails.get(chosen) else return

  <p
    class="ghost-status"
    class.clashing={legs.any(leg => leg.is_conflict())}
    aria-live="polite"
    aria-atomic="true"
  >
    {ghost_status(chosen, game.clues.logs[chosen], legs)}
    <span class="sr-only">" It's at {place(game.ghost_cells[chosen])}."</span>
  </p>
}

view Strip(index: Size, log: Logbook, legs: [Leg]) {
  <button
    class="plain strip log-{index}"
    aria-label={log_aloud(index, log, legs)}
    aria-pressed={game.chosen_log == index}
    on.click={game.choose_log(index)}
  >
    <span class="letter">
      {log_letter(index)}
      if legs.count(leg => leg.outcome == :bumped) == log.entries.size {
        <Icon name={icons.check}/>
      }
    </span>
    for run, (heading, entry) in log.headed_entries() key run {
      leg = legs.get(run)
      <span
        class="entry"
        data-outcome={leg?.outcome.name}
        style.--swish-delay="{-700 * (run + 3 * index)}ms"
      >
        <Arrow heading={heading}/>
        <Distance entry={entry} leg={leg}/>
      </span>
    }
  </button>
}

view Arrow(heading: Heading) {
  <svg class="arrow" viewBox="-7 -7 14 14" aria-hidden="true">
    <path d="M-5 0H5M1-4L5 0L1 4" transform="rotate({heading.degrees})"/>
  </svg>
}

// Beside the tail goes the length that the player's own marks give that run, right or wrong. The
// tail only lifts in a solved room.
view Distance(entry: Entry, leg: Leg?) {
  match (entry, leg?.measured()) {
    (:readable(distance), _) => <span class="distance">{distance}</span>
    (:hidden, some(length)) if game.is_solved => <span class="distance revealed">{length}</span>
    (:hidden, some(length)) => { <Tail/> <span class="pencilled">{length}</span> }
    (:hidden, none) => <Tail/>
  }
}

// The logs, as strips of the vacuum's paper tape.
import icons { Icon }
import ../game
import ../rules/commentary { ghost_status }
import ../rules/geometry { Heading }
import ../rules/ghost { Leg }
import ../rules/logbook { Entry, Logbook }
import ../rules/wording { log_aloud, log_letter }
import ./cat { Tail }

pub view Logs() {
  <section class="logs" aria-label="Cleaning logs">
    for index, log in game.clues.logs key index {
      <Strip index={index} log={log} legs={game.trails[index]}/>
    }
    <Status/>
  </section>
}

view Status() {
  chosen = game.chosen_log
  legs = game.trails.get(chosen) else return

  <p class="ghost-status" class.clashing={legs.any(leg => leg.is_conflict())} aria-live="polite">
    {ghost_status(chosen, game.clues.logs[chosen], legs)}
  </p>
}

view Strip(index: Size, log: Logbook, legs: [Leg]) {
  <button
    class="plain strip log-{index}"
    aria-label={log_aloud(index, log)}
    aria-pressed={game.chosen_log == index}
    on.click={game.choose_log(index)}
  >
    <span class="letter">
      {log_letter(index)}
      if legs.count(leg => leg.outcome == :bumped) == log.entries.size {
        <Icon name={icons.check}/>
      }
    </span>
    for run, (heading, entry) in log.headed_entries() key run {
      leg = legs.get(run)
      <span
        class="entry"
        data-outcome={leg?.outcome.name}
        style.--swish-delay="{-700 * (run + 3 * index)}ms"
      >
        <Arrow heading={heading}/>
        <Distance entry={entry} leg={leg}/>
      </span>
    }
  </button>
}

view Arrow(heading: Heading) {
  <svg class="arrow" viewBox="-7 -7 14 14" aria-hidden="true">
    <path d="M-5 0H5M1-4L5 0L1 4" transform="rotate({heading.degrees})"/>
  </svg>
}

// Beside the tail goes the length that the player's own marks give that run, right or wrong.
view Distance(entry: Entry, leg: Leg?) {
  match entry {
    :readable(distance) => <span class="distance">{distance}</span>
    :hidden => {
      <Tail/>
      if leg is some(Leg { run, outcome: :bumped }) { <span class="pencilled">{run.length}</span> }
    }
  }
}

// The logs, as strips of the vacuum's paper tape.
import ../game
import ../rules/geometry { Heading }
import ../rules/logbook { Entry, Logbook }
import ../rules/wording { log_aloud, log_letter }
import ./cat { Tail }

pub view Logs() {
  <section class="logs" aria-label="Cleaning logs">
    for index, log in game.clues.logs key index { <Strip index={index} log={log}/> }
  </section>
}

view Strip(index: Size, log: Logbook) {
  <button
    class="plain strip log-{index}"
    aria-label={log_aloud(index, log)}
    aria-pressed={game.chosen_log == index}
    on.click={game.choose_log(index)}
  >
    <span class="letter">{log_letter(index)}</span>
    for run, (heading, entry) in log.headed_entries() key run {
      <span class="entry" style.--swish-delay="{-700 * (run + 3 * index)}ms">
        <Arrow heading={heading}/>
        <Distance entry={entry}/>
      </span>
    }
  </button>
}

view Arrow(heading: Heading) {
  <svg class="arrow" viewBox="-7 -7 14 14" aria-hidden="true">
    <path d="M-5 0H5M1-4L5 0L1 4" transform="rotate({heading.degrees})"/>
  </svg>
}

view Distance(entry: Entry) {
  match entry {
    :readable(distance) => <span class="distance">{distance}</span>
    :hidden => <Tail/>
  }
}

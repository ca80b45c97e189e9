// The lengths of the hidden run that the chosen ghost is waiting in, to try or to cross out.
import icons { Icon }
import ../game
import ../presses
import ../rules/lengths { HiddenRun }
import ../rules/wording { lengths_aloud }

// It's there even when it's empty, to take the focus from a length that has been tried.
pub view Lengths() {
  <section class="lengths" aria-label="Lengths under the tail" tabindex="-1">
    <p class="sr-only" role="status">
      if game.hidden_run is some(hidden) { {lengths_aloud(hidden, game.worksheet.crossed_out)} }
    </p>
    if game.hidden_run is some(hidden) {
      // Each run has buttons of its own, so the focus doesn't pass on to the next run's.
      <div class="choices" key={(hidden.log, hidden.run)}>
        for length in hidden.lengths { <Length hidden={hidden} length={length}/> }
      </div>
    }
  </section>
}

view Length(hidden: HiddenRun, length: Size) {
  live is_crossed_out = game.worksheet.crossed_out.has(hidden.guess(length))
  live note_label = "{if @is_crossed_out { "Restore" } else { "Cross out" }} {length}"

  <div class="length log-{hidden.log}" class.crossed-out={@is_crossed_out}>
    <button
      class="plain try"
      aria-label={if @is_crossed_out { "{length}, crossed out" }}
      disabled={not hidden.can_try(game.worksheet, length)}
      on.click={if presses.accept_trial_click(event) { game.try_length(length) }}
    >
      if not @is_crossed_out { <span>"Try "</span> }
      <b>{length}</b>
    </button>
    <button
      class="plain note"
      aria-label={@note_label}
      data-tip={@note_label}
      on.click={game.set_crossed_out(hidden.guess(length), not @is_crossed_out)}
    >
      <Icon name={if @is_crossed_out { icons.rotate_ccw } else { icons.x }}/>
    </button>
  </div>
}

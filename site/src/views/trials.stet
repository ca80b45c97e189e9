// The trials that are open, and the buttons that end the innermost.
import ../game
import ../presses
import ../rules/wording { trial_name, trials_aloud }
import ../rules/worksheet { Ending }
import ./pencil { Pencil }

// It's there even when it's empty, to take the focus from an ending that has gone.
pub view Trials() {
  live trials = game.worksheet.trials

  <section class="trials" class.open={not @trials.is_empty()} aria-label="Trials" tabindex="-1">
    <p class="sr-only" role="status">{trials_aloud(@trials)}</p>
    if not @trials.is_empty() {
      <ol>
        for index, trial in @trials key index {
          <li>
            <svg viewBox="-50 -50 100 100" aria-hidden="true"><Pencil trial={index + 1}/></svg>
            {trial_name(index + 1, trial)}
          </li>
        }
      </ol>
      // Each trial has buttons of its own, so the focus doesn't pass on to the outer one's.
      <div class="endings" key={@trials.size}>
        for ending in Ending.all if game.worksheet.can_end_trial(ending) {
          <button
            class="small"
            on.click={if presses.accept_trial_click(event) { game.end_trial(ending) }}
          >
            {ending.label}
          </button>
        }
      </div>
    }
  </section>
}

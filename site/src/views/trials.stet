// The trials that are open, and the buttons that end the innermost.
import ../game
import ../rules/wording { trial_name, trials_aloud }
import ../rules/worksheet { Ending }
import ./pencil { Pencil }

// It's there even when it's empty, to take the focus from an ending that has gone.
pub view Trials() {
  live trials = game.sheet.trials

  <section class="trials" class.open={not @trials.is_empty()} aria-label="Trials" tabindex="-1">
    <p class="sr-only" role="status">{trials_aloud(@trials)}</p>
    if not @trials.is_empty() {
      <ol>
        for index, trial in @trials key index {
          <li>
            <svg viewBox="-50 -50 100 100" aria-hidden="true"><Pencil trial={index + 1}/></svg>
            {trial_name(index + 1, trial)}
          </li>
        }
      </ol>
      // Each trial has buttons of its own, so that a double click can't end both.
      <div class="endings" key={@trials.size}>
        for ending in Ending.all if game.sheet.can_end_trial(ending) {
          <button class="small" on.click={game.end_trial(:click(event), ending)}>
            {ending.label}
          </button>
        }
      </div>
    }
  </section>
}

// The brushes, and the buttons that act on the marks.
import icons { Icon }
import ../address
import ../game
import ../hinting
import ../presses
import ../ride
import ../rules/plan { Mark }
import ../start_over
import ./sign { Sign }

pub view Toolbar() {
  <div class="toolbar">
    <div class="segmented" role="group" aria-label="Brush">
      <Brush mark={:floor} label="Floor"/>
      <Brush mark={:furniture} label="Furniture"/>
      <Brush mark={:undecided} label="Erase"/>
    </div>
    <div class="actions">
      <button
        class="ghost icon"
        aria-label="Undo"
        data-tip="Undo"
        disabled={not game.history.can_undo()}
        on.click={game.undo_step()}
      >
        <Icon name={icons.undo_2}/>
      </button>
      <button
        class="ghost icon"
        aria-label="Redo"
        data-tip="Redo"
        disabled={not game.history.can_redo()}
        on.click={game.redo_step()}
      >
        <Icon name={icons.redo_2}/>
      </button>
      <button
        class="ghost icon"
        aria-label="Start over"
        data-tip="Start over"
        disabled={game.is_blank}
        on.click={start_over.request()}
      >
        <Icon name={icons.trash_2}/>
      </button>
    </div>
    <div class="aids">
      // With `disabled`, it would lose the focus as it opened the last trial.
      <button
        aria-disabled={not game.worksheet.can_open_trial()}
        on.click={if presses.accept_trial_click(event) { game.open_trial() }}
      >
        <Icon name={icons.pencil}/>"Try"
      </button>
      <button on.click={hinting.ask()}><Icon name={icons.lightbulb}/>"Hint"</button>
    </div>
  </div>
}

view Brush(mark: Mark, label: Str) {
  <button aria-pressed={game.brush == mark} on.click={game.choose_brush(mark)}>
    <svg class="swatch" viewBox="-28 -28 56 56" aria-hidden="true"><Sign mark={mark}/></svg>
    {label}
  </button>
}

pub view SolvedBar() {
  <div class="toolbar">
    <div class="actions">
      // It's one button either way, so that it keeps the focus when the ride ends.
      <button class="ghost" on.click={if ride.is_under_way { ride.stop() } else { ride.start() }}>
        <Icon name={if ride.is_under_way { icons.skip_forward } else { icons.play }}/>
        if ride.is_under_way { "Skip ride" } else { "Ride again" }
      </button>
      <button class="ghost" on.click={start_over.request()}>
        <Icon name={icons.rotate_ccw}/>"Start over"
      </button>
    </div>
    <button class="primary" on.click={address.go_to_next()}>
      "Next room"<Icon name={icons.arrow_right}/>
    </button>
  </div>
}

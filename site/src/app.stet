import icons { Icon }
import widgets/dialog
import widgets/toasts
import widgets/tooltips
import ./commands
import ./desk
import ./game
import ./hinting
import ./rules/puzzle { Puzzle }
import ./sound
import ./views/board { Board }
import ./views/cat { CatFace }
import ./views/help { Help }
import ./views/inventory { Inventory }
import ./views/logs { Logs }
import ./views/room_picker { RoomPicker }
import ./views/speech { Speech }
import ./views/toolbar { SolvedBar, Toolbar }
import ./views/trials { Trials }

// Nothing asks about the secret room, unless the player has asked for a hint.
claim never uses Puzzle.first_mistake except [hinting.ask]

view Page() {
  var is_picking_room = false
  var is_reading_help = false

  <title>"{game.room.title()} · The Cat's Cleaning Log"</title>
  <div class="page dark" on.keydown={commands.hear(event)}>
    <header>
      <h1><CatFace/>"The Cat's Cleaning Log"</h1>
      <button class="ghost" aria-label="Rooms" on.click={@is_picking_room = true}>
        <Icon name={icons.door_open}/><span>"Rooms"</span>
      </button>
      <button class="ghost" aria-label="How to play" on.click={@is_reading_help = true}>
        <Icon name={icons.circle_question_mark}/><span>"How to play"</span>
      </button>
      <button
        class="ghost icon"
        aria-label="Sound"
        aria-pressed={sound.is_on}
        data-tip="Sound"
        on.click={sound.toggle()}
      >
        <Icon name={if sound.is_on { icons.volume_2 } else { icons.volume_x }}/>
      </button>
    </header>
    <main>
      <section class="room" aria-labelledby="room-title">
        <div class="heading">
          <hgroup>
            <h2 id="room-title">{game.room.title()}</h2>
            <p>{game.room.subtitle()}</p>
          </hgroup>
          <button
            class="small raise"
            aria-pressed={desk.is_inventory_raised}
            on.click={desk.raise_inventory(not desk.is_inventory_raised)}
          >
            "Inventory"
          </button>
        </div>
        <Board/>
        if game.is_solved { <SolvedBar/> } else { <Toolbar/> }
        <Trials/>
      </section>
      <Desk/>
    </main>
    if @is_picking_room { <RoomPicker on.close={@is_picking_room = false}/> }
    if @is_reading_help { <Help on.close={@is_reading_help = false}/> }
    <dialog.ConfirmDialog/>
    <toasts.ToastList/>
    <tooltips.Tooltips/>
  </div>
}

// Its classes say what wants space, and site/layout.css decides what yields to that.
view Desk() {
  <div
    id="desk"
    class="desk"
    class.hint-up={hinting.shown is not none}
    class.lengths-up={game.hidden_run is not none}
    class.in-trial={game.is_in_trial}
    class.inventory-raised={desk.is_inventory_raised}
    class.many-logs={game.clues.logs.size > 2}
  >
    <div class="notes" style.--logs="{game.clues.logs.size}">
      <Speech/>
      <Logs/>
    </div>
    <Inventory/>
  </div>
}

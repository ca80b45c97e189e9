import icons { Icon }
import widgets/toasts
import widgets/tooltips
import ./game
import ./views/board { Board }
import ./views/cat { CatFace }
import ./views/inventory { Inventory }
import ./views/logs { Logs }
import ./views/room_picker { RoomPicker }
import ./views/speech { Speech }
import ./views/toolbar { SolvedBar, Toolbar }

view Page() {
  var is_picking_room = false

  <title>"{game.room.title()} · The Cat's Cleaning Log"</title>
  <div class="page dark">
    <header>
      <h1><CatFace/>"The Cat's Cleaning Log"</h1>
      <button class="ghost" on.click={@is_picking_room = true}>
        <Icon name={icons.door_open}/>"Rooms"
      </button>
    </header>
    <main>
      <section class="room" aria-labelledby="room-title">
        <hgroup>
          <h2 id="room-title">{game.room.title()}</h2>
          <p>{game.room.subtitle()}</p>
        </hgroup>
        <Board/>
        if game.is_solved { <SolvedBar/> } else { <Toolbar/> }
      </section>
      <div class="desk">
        <Speech/>
        <Logs/>
        <Inventory/>
      </div>
    </main>
    if @is_picking_room { <RoomPicker on.close={@is_picking_room = false}/> }
    <toasts.ToastList/>
    <tooltips.Tooltips/>
  </div>
}

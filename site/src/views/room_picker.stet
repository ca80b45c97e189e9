// The dialog for choosing a room.
import icons { Icon }
import time
import widgets/dialog
import ../address
import ../game
import ../progress
import ../rules/catalog { RoomId, house_rooms }
import ../rules/furniture { survey }
import ../rules/levels { Level }
import ./dust_sheets { DustSheets }
import ./pencil { PencilMarks }
import ./placing { cell_size }
import ./pieces { Pieces }

pub view RoomPicker(on.close) {
  var daily = RoomId.daily(time.date(Clock.now() + 1m * Window.utc_offset_minutes()))
  live rooms = house_rooms()

  <dialog.Dialog class="picker" aria-labelledby="picker-title" on.close={on.close()}>
    <header>
      <h2 id="picker-title">"The house"</h2>
      <p>"{@rooms.count(room => progress.is_solved(room))} of {@rooms.size} rooms clean"</p>
      <button class="ghost icon" aria-label="Close" on.click={on.close()}>
        <Icon name={icons.x}/>
      </button>
    </header>
    <nav class="house" aria-label="Rooms of the house">
      for room in @rooms key room.slug() {
        <RoomLink room={room} on.click={on.close()}>
          <Thumbnail room={room}/>
        </RoomLink>
      }
    </nav>
    <h3>"Other people's rooms"</h3>
    <div class="others">
      <RoomLink room={@daily} on.click={on.close()}><Icon name={icons.calendar_days}/></RoomLink>
      for level in Level.all {
        recipe = level.recipe()
        <button
          class="plain tile"
          on.click={
            address.go_to_surprise(level)
            on.close()
          }
        >
          <Icon name={icons.dices}/>
          <span>"{level.label} surprise, {recipe.width}×{recipe.height}"</span>
        </button>
      }
    </div>
  </dialog.Dialog>
}

view RoomLink(room: RoomId, on.click, children: view()) {
  <a
    class="tile"
    href="?room={room.slug()}"
    aria-current={if room == game.room { "page" }}
    on.click={on.click()}
  >
    children()
    <span>{room.title()}</span>
    if progress.is_solved(room) {
      <span class="clean" role="img" aria-label="(clean)"><Icon name={icons.paw_print}/></span>
    }
  </a>
}

// It shows only what the player has marked.
view Thumbnail(room: RoomId) {
  clues = room.puzzle().clues
  worksheet = progress.worksheet_of(room, clues)
  marks = worksheet.marks
  seen = survey(marks, clues.inventory)

  <svg
    class="thumbnail"
    viewBox="0 0 {marks.width * cell_size} {marks.height() * cell_size}"
    aria-hidden="true"
  >
    <rect class="dark-room" width={marks.width * cell_size} height={marks.height() * cell_size}/>
    for cell in marks.cells() if not marks.is_undecided(cell) key (cell.x, cell.y) {
      <rect
        class="lit"
        x={cell.x * cell_size}
        y={cell.y * cell_size}
        width={cell_size}
        height={cell_size}
      />
    }
    <DustSheets marks={marks} survey={seen}/>
    <Pieces pieces={seen.found} room={marks}/>
    <PencilMarks worksheet={worksheet}/>
  </svg>
}

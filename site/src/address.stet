// The address names the room, as in ?room=attic, so that Back works and a room can be shared.
import router
import widgets/toasts
import ./desk
import ./game
import ./progress
import ./rules/catalog { RoomId, house_rooms, surprise_count }
import ./rules/levels { Level }

live asked_slug = router.query("room")

fn asked_room() -> RoomId? { RoomId.read(try @asked_slug) }

pub fn first_room() -> RoomId {
  asked_room() else progress.last_marked() else RoomId.house(0)
}

task follow_address {
  restart on @asked_slug

  if asked_room() is some(room) {
    if room != game.room {
      game.enter(room)
      desk.reset()
    }

    return
  }

  if @asked_slug is not none { toasts.show("That link doesn't lead to a room.") }
  router.replace("?room={game.room.slug()}")
}

fn go_to(room: RoomId) { router.push("?room={room.slug()}") }

pub fn go_to_surprise(level: Level) { go_to(:surprise(level, Random.below(surprise_count))) }

// In the house, that's the next room that's still unsolved. After the house come surprises.
pub fn go_to_next() {
  match game.room {
    :house(index) => {
      rooms = house_rooms()
      next = (rooms[index + 1..] + rooms[..index]).first_where(room => not progress.is_solved(room))
      if next is some(room) { go_to(room) } else { go_to_surprise(:grand) }
    }
    :daily(_) => go_to_surprise(:roomy)
    :surprise(level, _) => go_to_surprise(level)
  }
}

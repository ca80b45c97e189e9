// The state of the room that's being played.
import ./rules/catalog { RoomId }
import ./rules/worksheet { Worksheet }

pub var room = RoomId.house(0)
pub live clues = @room.puzzle().clues
pub var sheet = Worksheet(@clues.givens)
pub var chosen_log: Size = 0

pub fn choose_log(log: Size) { @chosen_log = log }

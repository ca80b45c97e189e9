// Names every room that can be played. A room's slug is its address, and the key to its saved
// marks.
import time { Date }
import ./generator { generate }
import ./house
import ./levels { Level }
import ./puzzle { Puzzle }

pub const surprise_count = 100_000

pub type HouseIndex = Int where 0 <= it < house.rooms.size
pub type Seed = Int where 0 <= it < surprise_count
pub type RoomId = house(HouseIndex) | daily(Date) | surprise(Level, Seed)

pub fn house_rooms() -> List<RoomId> {
  List.filled_by(house.rooms.size, index => RoomId.house(index))
}

pub fn RoomId.slug(self) -> Text {
  match self {
    :house(index) => house.rooms[index].slug
    :daily(date) => "{date}"
    :surprise(level, seed) => "{level.name}-{seed}"
  }
}

pub fn RoomId.read(slug: Str) -> RoomId? {
  if house.rooms.find_where(room => room.slug == slug) is some(index) { return :house(index) }
  if Date.parse(slug) is some(date) { return :daily(date) }
  (level, some(number)) = slug.cut('-') else return none
  :surprise(try Level.from_name(level), try Seed.of(try number.to_int()))
}

pub fn RoomId.title(self) -> Text {
  match self {
    :house(index) => house.rooms[index].title
    :daily(_) => "The Daily Room"
    :surprise(level, _) => "A {level.label} Room"
  }
}

pub fn RoomId.subtitle(self) -> Text {
  match self {
    :house(index) => "Room {index + 1} of {house.rooms.size}"
    :daily(date) => "{time.month_names[date.month - 1]} {date.day}, {date.year}"
    :surprise(_, seed) => "Number {seed}"
  }
}

pub fn RoomId.greeting(self) -> Text {
  match self {
    :house(index) => house.rooms[index].greeting
    :daily(_) => "They move the furniture every night. I suspect that it's about me."
    :surprise(_, _) => "I don't think this is even our house. Let's clean it anyway."
  }
}

pub fn RoomId.puzzle(self) -> Puzzle {
  // The house's rooms are few enough for the tests to solve each one.
  claim self is :house(_) or result.has_one_answer()

  match self {
    :house(index) => house.rooms[index].draft.puzzle()
    // The offset keeps the daily rooms apart from the surprises.
    :daily(date) => generate(Level.roomy.recipe(), surprise_count + date.day_number())
    :surprise(level, seed) => generate(level.recipe(), seed)
  }
}

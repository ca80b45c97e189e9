// An address has to lead to the same room for ever, since links and saved marks both rely on it.
// These fingerprints are of the rooms as they were published. If one stops matching, undo the
// change or give the new rooms new slugs. Never record a fingerprint again.
import ./helpers { answer_to, clues_of }
import ./house

test "the first and last surprises of each size are as they were published" {
  set_time_limit(5m)
  (size, first, count, published) = each(
    ("cozy", 0, 1000, "38f2d86e052f0ca6"),
    ("cozy", 99_900, 100, "6f4e86f179ea3460"),
    ("roomy", 0, 1000, "4fc83ededf81a875"),
    ("roomy", 99_900, 100, "4cedc8e81b8e76f0"),
    ("grand", 0, 1000, "fce799072515e68c"),
    ("grand", 99_900, 100, "59a9faffd45960f1"),
  )
  expect surprises(size, first, Size(count)) == published
}

test "so are the daily rooms of these years, and those at the ends of the calendar" {
  set_time_limit(5m)
  expect daily_rooms(2026, 2029) == "98d92f86ab153d14"
  expect fingerprint(["0001-01-01", "1969-12-31", "2100-03-01", "9999-12-31"]) == "56598fe8f17d75ca"
}

test "so is the house" {
  expect fingerprint(house.rooms.map(room => room.slug)) == "ffe3b8cbdaf02013"
}

// A fingerprint can't show what has changed, so a few rooms are written out too.
test "a room of each kind has the furniture that it was published with" {
  expect answer_to("cozy-0") == "..###. ...... #....# #.##.. ..##.. ......"
  expect answer_to("roomy-0").starts_with("..###... ........ .#..#..# ....#..#")
  expect answer_to("grand-0").starts_with("..##..#... ..##...... ......##..")
  expect answer_to("2027-01-08").starts_with("..#.#..# ....#... .##.....")
}

test "and the logs" {
  expect logs_of("cozy-0") == "34111 ~5115 ~~1~5"
  expect logs_of("roomy-0") == "15~~~11 ~521711 2~76~11 1~071~7"
  expect logs_of("grand-0") == "63~~~317 ~~393~~1 13306~~1 3212 ~~113~~1"
  expect logs_of("2027-01-08") == "420~3~1 16~1~~7 1~47~11 ~11707"
}

fn logs_of(slug: Str) -> Text {
  clues_of(slug).logs
    .map(log => log.entries.map(entry => if entry is :readable(n) { "{n}" } else { "~" }).join(""))
    .join(" ")
}

// It took several tries to make this room, so it shows when the generator starts to give pins.
test "roomy-38 has the pins and the log that it was published with" {
  expect clues_at("roomy-38").starts_with(
    "?????#?? ?#????.? ???????? .??????? ?????.?? ???????? ????.??? ????????; 2x2 4x1 3x1 2x1 2x1 1x1 1x1; 5,4 west 5 ~ 3 ~ 3 0 7;"
  )
}

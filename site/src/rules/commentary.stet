// Says in a sentence how far a ghost has got.
import ./ghost { Leg }
import ./logbook { Logbook }
import ./wording { direction, log_letter }

pub fn ghost_status(index: Size, log: Logbook, legs: [Leg]) -> Text {
  ghost = "Ghost {log_letter(index)}"
  leg = legs.last() else return "{ghost} has nothing to follow."
  (gone, way) = (leg.run.length, direction(leg.run.from.heading))
  match (leg.outcome, log.entries[legs.size - 1]) {
    (:bumped, _) => "{ghost} has reached the end of its log."
    (:waiting, :hidden) => "{ghost} has gone {gone} {way}, and the tail hides how far it should."
    (:waiting, :readable(distance)) if gone == distance =>
      "{ghost} has gone {gone} {way}, and needs something to bump."
    (:waiting, :readable(distance)) =>
      "{ghost} has gone {gone} of {distance} {way}, and needs more floor."
    (:bumped_early, :readable(distance)) =>
      "{ghost} bumped after {gone} {way}, but its log says {distance}."
    else => "{ghost} should bump after {gone} {way}, but there's floor ahead."
  }
}

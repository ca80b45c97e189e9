// Checks that all 300,000 surprises, and a century of daily rooms, are as they were published. The
// gate only has time for a few thousand, so run this after a change to the generator or the solver.
// It takes about ten minutes on four cores:
//
//     stet build slow/every_room.stet -o tmp/every_room && tmp/every_room
import ../site/src/rules/published { daily_rooms, surprises }

fn main() -> u8 {
  results = [
    check("cozy", surprises("cozy", 0, 100_000), "d3d64267706ccb07"),
    check("daily", daily_rooms(2026, 2126), "6be51cf2b3a6e03f"),
    check("roomy", surprises("roomy", 0, 100_000), "f31f21a7b6e0e029"),
    check("grand", surprises("grand", 0, 100_000), "1d5388f64e5d77b3"),
  ]

  if results.has(false) { 1 } else { 0 }
}

fn check(name: Str, found: Str, published: Str) -> Bool {
  Console.print(
    if found == published {
      "The {name} rooms are unchanged."
    } else {
      "The {name} rooms have CHANGED, to {found}."
    }
  )
  found == published
}

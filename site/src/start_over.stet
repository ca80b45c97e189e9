// Start over, and the question that comes before it.
import widgets/dialog
import ./game
import ./presses

// Undo doesn't outlast a reload, so a slip here could lose an unsolved room's marks for good.
pub action request() {
  skip if running

  if game.is_solved or await agrees_to_erase() { game.erase_worksheet() }
}

// The yes can come up under the second half of a double click, and then the question is put again.
fn agrees_to_erase() -> Bool {
  loop {
    agrees = await dialog.confirm(
      "Start this room over?",
      detail: "That erases all of your marks, trials and notes in it.",
      accept: "Erase my marks",
      decline: "Keep my marks",
      is_destructive: true,
    )

    if not agrees or not presses.has_just_doubled() { return agrees }
  }
}

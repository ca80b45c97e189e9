// What the cat has to say.
import ../game
import ../hinting
import ../ride
import ../rules/commentary {
  after_the_ride, during_the_ride, explanation, objection, offer, why_locked,
}
import ../rules/wording { rings_aloud }
import ./cat { Mood, Portrait }

fn remark() -> (Mood, Text) {
  if ride.is_under_way { return (:curious, during_the_ride) }
  if game.is_solved { return (:asleep, after_the_ride) }
  if hinting.refusal is some(cell) { return (:curious, why_locked(game.worksheet, cell)) }
  if hinting.shown is some(hint) { return (:curious, explanation(hint)) }
  if objection(game.clues, game.worksheet.marks) is some(words) { return (:cross, words) }
  (:content, game.room.greeting())
}

pub view Speech() {
  live (mood, words) = remark()

  <div class="speech mood-{@mood.name}" class.hinting={hinting.shown is not none}>
    <Portrait mood={@mood}/>
    <div class="bubble" tabindex="-1">
      // A screen reader only announces what's new, so each press of Hint gets new paragraphs.
      <div role="status"><p key={hinting.times_asked}>{@words}</p></div>
      // While she speaks of a locked mark, "Erase it" would seem to mean that one.
      if hinting.refusal is none and hinting.shown is some(hint) {
        <div class="answers">
          if offer(hint) is some(label) {
            <button class="primary small" on.click={hinting.accept()}>{label}</button>
          }
          <button class="ghost small" on.click={hinting.react_to(:got_it)}>"Got it"</button>
        </div>
      }
    </div>
    // This is apart from her words, so that they aren't read again as each ring goes.
    <div class="rings sr-only" role="status">
      <p key={hinting.times_asked}>{rings_aloud(hinting.rings)}</p>
    </div>
  </div>
}

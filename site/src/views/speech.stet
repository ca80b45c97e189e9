// What the cat has to say.
import ../game
import ./cat { CatFace }

pub view Speech() {
  <div class="speech">
    <CatFace/>
    <div class="bubble"><p role="status">{game.room.greeting()}</p></div>
  </div>
}

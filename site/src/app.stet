import widgets/tooltips
import ./game
import ./views/board { Board }
import ./views/cat { CatFace }
import ./views/inventory { Inventory }
import ./views/logs { Logs }
import ./views/speech { Speech }
import ./views/toolbar { Toolbar }

view Page() {
  <div class="page dark">
    <header>
      <h1><CatFace/>"The Cat's Cleaning Log"</h1>
    </header>
    <main>
      <section class="room" aria-labelledby="room-title">
        <hgroup>
          <h2 id="room-title">{game.room.title()}</h2>
          <p>{game.room.subtitle()}</p>
        </hgroup>
        <Board/>
        <Toolbar/>
      </section>
      <div class="desk">
        <Speech/>
        <Logs/>
        <Inventory/>
      </div>
    </main>
    <tooltips.Tooltips/>
  </div>
}

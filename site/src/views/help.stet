// The dialog that explains the game.
import icons { Icon }
import widgets/dialog
import widgets/shortcuts
import ../commands
import ./cat { SittingCat }
import ./pieces { Picture }

pub view Help(on.close) {
  <dialog.Dialog class="help" aria-labelledby="help-title" on.close={on.close()}>
    <header>
      <h2 id="help-title">"How to play"</h2>
      <button class="ghost icon" aria-label="Close" on.click={on.close()}>
        <Icon name={icons.x}/>
      </button>
    </header>
    <div class="introduction">
      <p>
        "Every night, Biscuit rides the vacuum. It rolls straight until it bumps into a wall or "
        "furniture, " <b>"turns right"</b> ", and logs how many cells it traveled. From its logs, "
        "work out where the furniture stands."
      </p>
      <Example/>
    </div>
    <ul>
      <li>
        <b>"Every number is exact."</b>
        " It doesn't count the cell that the run starts in, so it can be 0."
      </li>
      <li>
        <b>"The tail hides one number,"</b>
        " which could be any length. The runs after it help you tell."
      </li>
      <li>
        <b>"All of the furniture is listed."</b>
        " A piece may stand either way round, and pieces never touch, even at a corner."
      </li>
      <li>
        <b>"Ghosts follow your marks,"</b>
        " and wait at the first cell that you haven't decided. They know no more than you do."
      </li>
      <li>
        <b>"A hint rings cells,"</b>
        " and each ring has the sign of the brush to use there. The eraser means a mistake."
      </li>
    </ul>
    <p>
      "Click or drag to mark cells, and click a mark to clear it. A right click uses the other brush. "
      "Each room has one answer, and it's solved as soon as you've shaded just its furniture."
    </p>
    <h3>"Try it in pencil"</h3>
    <ul>
      <li>
        <b>"Try opens a trial."</b>
        " Its marks are in hatched pencil, and your earlier ones are locked. You can open a second "
        "trial inside it, whose pencil is dotted."
      </li>
      <li>
        <b>"Keep or Drop ends it."</b>
        " Keep makes its marks sure, or hands them to the trial outside it. Drop takes them away."
      </li>
      <li>
        <b>"A tail's possible lengths"</b>
        " are listed under the logs while the chosen ghost waits in that run. Try one to pencil it "
        "in. If it doesn't work, "
        <b>"Rule it out"</b>
        " drops the trial and crosses the length out."
      </li>
      <li>
        <b>"Crossing out is only your note,"</b>
        " and nobody checks it. The button beside a length crosses it out or restores it. Notes "
        "that you change in a trial are kept or dropped with it."
      </li>
      <li>
        <b>"Hints work in a trial too."</b>
        " The cat reads pencil as any other mark, and writes in the innermost trial's pencil. She "
        "never crosses a length out. If a wrong mark is locked, she says which trials to end first."
      </li>
    </ul>
    <details class="wide-only">
      <summary>"Keyboard"</summary>
      <p>
        "In the room, the arrows move, Space uses the brush, F marks floor, X marks furniture and Delete erases."
      </p>
      <shortcuts.Sheet commands={commands.all}/>
    </details>
  </dialog.Dialog>
}

view Example() {
  <svg
    class="example"
    viewBox="0 0 500 300"
    role="img"
    aria-label="The vacuum goes 3 cells right to a table, 2 down to the wall, and 1 left to a loveseat."
  >
    <rect class="wood" width="500" height="300" rx="14"/>
    <path class="grid" d="M100 0v300M200 0v300M300 0v300M400 0v300M0 100h500M0 200h500"/>
    <g transform="translate(450 50)"><Picture kind={:side_table}/></g>
    <g transform="translate(100 250) rotate(180)"><Picture kind={:loveseat}/></g>
    <path class="way" d="M50 50H350V250H222M242 232L222 250L242 268"/>
    for (x, y, distance) in [(200, 50, 3), (350, 150, 2), (295, 250, 1)] key distance {
      <circle class="label" cx={x} cy={y} r="27"/>
      <text x={x} y={y}>{distance}</text>
    }
    <circle class="vacuum" cx="50" cy="56" r="40"/>
    <g transform="translate(52 58) scale(0.9)"><SittingCat/></g>
  </svg>
}

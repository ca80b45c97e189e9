// The furniture that's in the room, with a tick on each piece that has been found.
import icons { Icon }
import ../game
import ../rules/furniture { Kind, count_of }
import ./placing { cell_size }
import ./pieces { Picture }

pub view Inventory() {
  live (inventory, found) = (game.clues.inventory, game.survey.found)

  <section class="inventory" aria-labelledby="inventory-title">
    <h3 id="inventory-title">
      "Furniture " <small>"{@found.size} of {@inventory.size} found"</small>
    </h3>
    <ul>
      for index, kind in @inventory key index {
        earlier = @inventory[..index].count(other => other == kind)
        <Item kind={kind} is_found={earlier < count_of(@found, kind)}/>
      }
    </ul>
  </section>
}

view Item(kind: Kind, is_found: Bool) {
  (width, height) = (kind.length * cell_size, kind.depth * cell_size)

  <li class.found={is_found} style.--length="{kind.length}">
    <svg
      class="picture"
      viewBox="{-width / 2} {-height / 2} {width} {height}"
      role="img"
      aria-label="{kind.label}{if is_found { ", found" } else { "" }}"
    >
      <Picture kind={kind}/>
    </svg>
    // The picture's label already gives a screen reader the name.
    <span class="name" aria-hidden="true">{kind.label}</span>
    <span class="size">"{kind.length}×{kind.depth}"</span>
    if is_found { <span class="tick"><Icon name={icons.check}/></span> }
  </li>
}

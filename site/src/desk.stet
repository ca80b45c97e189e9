// The desk holds the cat, the logs and the inventory, which a phone can't show all at once.

// On an upright phone, either the logs or the inventory can go next to the room.
pub var is_inventory_raised = false

pub fn raise_inventory(is_raised: Bool) { @is_inventory_raised = is_raised }

// On a sideways phone, she may have been scrolled out of sight.
pub fn show_cat() { Window.scroll("desk", 0, 0) }

pub fn reset() {
  raise_inventory(false)
  show_cat()
}

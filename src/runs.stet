// Keeps the trees of a variety side by side as spots are changed, for easy picking.
import ./draft { Draft }
import ./orchard { VarietyId }

// A change is at its untidiest when it mixes a whole row and makes two breaks in it.
pub const max_untidiness = 4

pub fn untidiness(layout: Draft, at: Size, tree: VarietyId?) -> Int {
  2 * layout.added_mixed_rows(at, tree) + layout.added_breaks(at, tree)
}

// Puts this tree in the spot `start`, and then in as many on each side of it as will follow. A spot
// is changed only if it passes `may_change`, and the layout is better for it.
pub fn grow(
  edit layout: Draft,
  start: Size,
  tree: VarietyId?,
  may_change: fn(Draft, Size) -> Bool,
) {
  if not may_change(layout, start) or not layout.set_if_better(start, tree) { return }
  for side in 0..2 {
    var at = start
    while layout.sides(at)[side] is some(next) {
      if not may_change(layout, next) or not layout.set_if_better(next, tree) { break }
      at = next
    }
  }
}

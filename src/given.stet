// Looks after the rows that the grower gave to a variety. They're filled before any other stage,
// and the rest of the search works around them.
import ./draft { Draft }
import ./orchard { VarietyId }

// Returns the free spots of the given rows, in the order of the map.
fn spots_of(layout: Draft) -> List<Size> {
  given_rows = layout.site.rows.filter(row => layout.site.spots[row.first].given is not none)
  orchard.in_map_order(given_rows)
    .flat_map(row => List.filled_by(row.size, step => Size(row.first + step)))
    .filter(at => layout.is_free(at))
}

fn owner_of(layout: Draft, at: Size) -> VarietyId {
  layout.site.spots[at].given else panic("its row is given")
}

// Says whether some spot within reach has a donor for this variety, or could be planted with one.
fn could_get_pollen(layout: Draft, at: Size, variety: VarietyId) -> Bool {
  layout.near.list(at).any(other => {
    spot = layout.site.spots[other]
    (spot.existing else spot.given) is not some(donor) or layout.suits[donor][variety]
  })
}

// Plants the given rows, with or without pollen, for as long as their varieties are lacking. For
// a variety that can be covered, spots that could never have pollen come last.
pub fn fill(edit layout: Draft) {
  spots = spots_of(layout)
  for takes_any_spot in [false, true] {
    for at in spots {
      variety = owner_of(layout, at)
      if layout.counts[variety] >= layout.targets[variety].limit { continue }
      if takes_any_spot
          or layout.needs[variety] is not :coverable
          or could_get_pollen(layout, at, variety) {
        layout.set(at, variety)
      }
    }
  }
}

// Takes out a new tree, unless another would be uncovered or at risk for the loss of it.
fn remove_if_idle(edit layout: Draft, at: Size) -> Bool {
  before = layout.score()
  others_uncovered = before.gaps - Int(layout.is_gap(at))
  others_at_risk = before.at_risk - Int(layout.is_at_risk(at))
  mark = layout.mark()
  layout.set(at, none)
  after = layout.score()
  is_idle = after.gaps == others_uncovered and after.at_risk == others_at_risk
  if not is_idle { layout.undo_to(mark) }
  is_idle
}

// Moves trees that are in want to empty spots of their given rows where they wouldn't be.
fn move_where(edit layout: Draft, is_in_want: fn(Draft, Size) -> Bool) {
  spots = spots_of(layout)
  var waiting = List.filled(layout.counts.size, List<Size>())
  for at in spots {
    if is_in_want(layout, at) { waiting[owner_of(layout, at)].push(at) }
  }

  for to in spots {
    variety = owner_of(layout, to)
    if layout.trees[to] is not none or waiting[variety].is_empty() { continue }
    mark = layout.mark()
    layout.set(to, variety)
    var has_moved = false
    while not has_moved and not is_in_want(layout, to) and waiting[variety].pop() is some(from) {
      has_moved = is_in_want(layout, from) and remove_if_idle(edit layout, from)
    }

    if not has_moved { layout.undo_to(mark) }
  }
}

// Where given rows have spots to spare, their trees take those that have pollen, and then a backup.
pub fn move_to_pollen(edit layout: Draft) {
  move_where(edit layout, (now, at) => now.is_gap(at))
  move_where(edit layout, (now, at) => now.is_gap(at) or now.is_at_risk(at))
}

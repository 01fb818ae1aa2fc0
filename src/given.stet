// Looks after the rows that the grower gave to a variety. They're filled before any other stage,
// and the rest of the search works around them.
import ./balance
import ./draft { Draft }

// Returns the free spots of the given rows, in the order of the map.
fn spots_of(layout: Draft) -> List<Size> {
  layout.site.rows
    .filter(row => layout.site.spots[row.first].given is not none)
    .sorted_by(row => (row.x, row.y))
    .flat_map(row => List.filled_by(row.size, step => Size(row.first + step)))
    .filter(at => layout.is_free(at))
}

// Plants the given rows, with or without pollen, for as long as their varieties are lacking.
pub fn fill(edit layout: Draft) {
  for at in spots_of(layout) {
    variety = layout.site.spots[at].given else panic("its row is given")
    if layout.counts[variety] < layout.targets[variety].limit { layout.set(at, variety) }
  }
}

// Takes out a new tree, unless another would be uncovered or at risk for the loss of it.
fn remove_if_idle(edit layout: Draft, at: Size) {
  before = layout.score()
  others_uncovered = before.gaps - Int(layout.is_gap(at))
  others_at_risk = before.at_risk - Int(layout.is_at_risk(at))
  mark = layout.mark()
  layout.set(at, none)
  after = layout.score()
  if after.gaps > others_uncovered or after.at_risk > others_at_risk { layout.undo_to(mark) }
}

fn remove_idle_strays(edit layout: Draft) {
  for at in 0..layout.trees.size {
    variety = layout.trees[at] else continue
    is_outside = layout.is_free(at) and layout.site.spots[at].given is none
    if is_outside and layout.strays_of(variety) > 0 { remove_if_idle(edit layout, at) }
  }
}

// Works back from the ends of the given rows, for as long as their varieties have extra trees.
fn remove_surplus(edit layout: Draft, may_go: fn(Draft, Size) -> Bool) {
  for at in reverse spots_of(layout) {
    variety = layout.trees[at] else continue
    if layout.counts[variety] > layout.targets[variety].limit and may_go(layout, at) {
      remove_if_idle(edit layout, at)
    }
  }
}

// A variety that's needed for its pollen in other rows may be over its wanted count, and then no
// tree of it may be ordered that nothing needs. So its given rows give way, but only to trees that
// are needed. It's for a finished layout, or the search would empty them to be rid of their gaps.
pub fn give_way(edit layout: Draft) {
  loop {
    mark = layout.mark()
    remove_idle_strays(edit layout)
    fill(edit layout)
    remove_surplus(edit layout, (now, at) => now.is_gap(at))
    remove_surplus(edit layout, (now, at) => now.is_at_risk(at))
    remove_surplus(edit layout, (_, _) => true)
    if layout.mark() == mark { return }
    balance.settle(edit layout)
  }
}

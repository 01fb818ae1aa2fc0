// Takes out trees that would be wasted, and brings the counts back to their targets after pollen
// trees have displaced some.
import ./budget
import ./draft { Draft }
import ./orchard { VarietyId }
import ./runs { max_untidiness, untidiness }

// Pollen trees that back one another up may stretch across the orchard, so only this many are
// followed from each.
const max_backup_ring = 10

fn is_unwanted(layout: Draft, at: Size) -> Bool {
  layout.allows(at, none)
    and layout.trees[at] is some(variety)
    and layout.counts[variety] > layout.targets[variety].limit
}

// Says whether putting this in a spot would bring the counts closer to their targets.
fn helps_counts(layout: Draft, at: Size, tree: VarietyId?) -> Bool {
  variety = tree else return is_unwanted(layout, at)
  is_spare = layout.trees[at] is not some(was) or layout.counts[was] > layout.targets[was].total()
  is_spare and layout.counts[variety] < layout.targets[variety].total() and layout.allows(at, tree)
}

// Returns the varieties that are below their targets.
fn short_varieties(layout: Draft) -> List<VarietyId> {
  List
    .filled_by(layout.counts.size, id => VarietyId(id))
    .filter(id => layout.counts[id] < layout.targets[id].total())
}

// Replaces spare trees and empty spots with the varieties that are short, tidiest changes first.
fn restore_counts(edit layout: Draft) {
  for allowed in 0..=max_untidiness {
    options = short_varieties(layout).map(variety => some(variety)) + [none]
    for at in 0..layout.trees.size {
      for tree in options {
        if helps_counts(layout, at, tree) and untidiness(layout, at, tree) <= allowed {
          runs.grow(edit layout, at, tree, (now, spot) => helps_counts(now, spot, tree))
        }
      }
    }
  }
}

// Where room is shared out, a spot that one variety can't use goes to another that's wanted.
fn use_empty_spots(edit layout: Draft) {
  for variety in 0..layout.counts.size {
    for at in 0..layout.trees.size {
      if layout.counts[variety] >= layout.targets[variety].limit { break }
      if layout.trees[at] is none and layout.allows(at, variety) {
        _ = layout.set_if_better(at, variety)
      }
    }
  }
}

// Takes out a new tree, then the unwanted ones around it that are in want, and so on around those,
// until more than `most` have gone. Keeps the result only if the layout is better for it.
fn remove_with_dependents(
  edit layout: Draft,
  start: Size,
  most: Int,
  is_in_want: fn(Draft, Size) -> Bool,
) -> Bool {
  before = layout.score()
  mark = layout.mark()
  layout.set(start, none)
  if layout.score().beats(before) { return true }

  var emptied: List<Size> = [start]
  while layout.mark() - mark <= most and emptied.pop() is some(at) {
    for spot in layout.near.list(at) {
      if is_in_want(layout, spot) and is_unwanted(layout, spot) {
        layout.set(spot, none)
        emptied.push(spot)
      }
    }
  }

  layout.keep_if_better(mark, before)
}

// Takes out a new tree if the layout is better without it. Unwanted trees that were only there to
// pollinate one another go together, and so do those that only backed one another up.
fn try_removing(edit layout: Draft, start: Size) {
  if remove_with_dependents(edit layout, start, layout.trees.size, (now, at) => now.is_gap(at)) {
    return
  }

  if not layout.site.needs_backup() { return }
  _ = remove_with_dependents(
    edit layout,
    start,
    max_backup_ring,
    (now, at) => now.is_gap(at) or now.is_at_risk(at),
  )
}

fn remove_where(edit layout: Draft, is_suspect: fn(Draft, Size) -> Bool) {
  for at in 0..layout.trees.size {
    if layout.allows(at, none) and is_suspect(layout, at) { try_removing(edit layout, at) }
  }
}

// Afterward, no new tree that has no pollen or that nobody wanted can be taken out without harm.
pub fn settle(edit layout: Draft) {
  loop {
    before = layout.score()
    remove_where(edit layout, (current, at) => current.is_gap(at))
    restore_counts(edit layout)
    remove_where(edit layout, is_unwanted)
    if layout.score() == before { use_empty_spots(edit layout) }
    if layout.score() == before { return }
  }
}

// Tries to save each unwanted pollen tree, by moving the trees that depend on it to empty spots
// that other donors reach.
pub fn regroup(edit layout: Draft, max_work: Int) {
  if not layout.trees.has(none) { return }
  start = layout.work
  var scanning_work = 0
  for at in 0..layout.trees.size {
    if layout.work - start + scanning_work > max_work { return }
    if not is_unwanted(layout, at) { continue }

    before = layout.score()
    mark = layout.mark()
    layout.set(at, none)
    for spot in layout.near.list(at) {
      if layout.allows(spot, none) and layout.is_gap(spot) { layout.set(spot, none) }
    }

    restore_counts(edit layout)
    scanning_work += budget.restoring_steps_per_spot * layout.trees.size
    if layout.score().breaks > before.breaks { layout.undo_to(mark) }
    _ = layout.keep_if_better(mark, before)
  }
}

// Plants the missing trees in empty spots, with or without pollen, for `singles` to provide for.
pub fn plant_missing(edit layout: Draft) {
  for allowed in 0..=max_untidiness {
    for variety in short_varieties(layout) {
      for at in 0..layout.trees.size {
        if layout.trees[at] is none
            and helps_counts(layout, at, variety)
            and untidiness(layout, at, variety) <= allowed {
          layout.set(at, variety)
        }
      }
    }
  }
}

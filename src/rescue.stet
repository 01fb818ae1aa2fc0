// Brings a small variety back up to its minimum after pollen trees have displaced it, at the cost
// of the varieties that are above theirs.
import random
import ./candidates { max_chain }
import ./draft { Draft }
import ./orchard { VarietyId }
import ./runs
import ./singles

// Finding a new donor is slow, so it's only tried for this many spots.
const max_new_donors = 20

fn is_crowded_out(layout: Draft, variety: VarietyId) -> Bool {
  layout.counts[variety] < layout.minimums[variety]
}

fn may_take(layout: Draft, at: Size, variety: VarietyId) -> Bool {
  is_crowded_out(layout, variety)
    and layout.allows(at, variety)
    and (layout.trees[at] is not some(was) or layout.counts[was] > layout.minimums[was])
}

// Returns the spots that it may take. The tidiest come first, and of those, the largest variety's.
fn spots_for(layout: Draft, variety: VarietyId) -> List<Size> {
  List
    .filled_by(layout.trees.size, at => Size(at))
    .filter(at => may_take(layout, at, variety))
    .sorted_by(at => {
      rivals = layout.trees[at].map(was => layout.counts[was]) else 0
      (runs.untidiness(layout, at, variety), -rivals)
    })
}

// Takes this spot if it has pollen, and then as many on each side of it as will follow.
fn take_run(edit layout: Draft, start: Size, variety: VarietyId) {
  runs.grow(edit layout, start, variety, (now, at) => may_take(now, at, variety))
}

// Takes this spot and plants a donor for it, and then takes the spots around it.
fn take_with_donor(edit layout: Draft, at: Size, variety: VarietyId, edit rng: random.Rng) {
  if not may_take(layout, at, variety) { return }
  before = layout.score()
  mark = layout.mark()
  layout.set(at, variety)
  if layout.is_gap(at) { singles.close(edit layout, at, max_chain, edit rng) }

  // Each change planted a tree, and any of those may be at risk itself.
  if not layout.keep_if_better(mark, before, excused: layout.mark() - mark) { return }
  for spot in layout.near.list(at).sorted_by(spot => runs.untidiness(layout, spot, variety)) {
    take_run(edit layout, spot, variety)
  }
}

pub fn small_varieties(edit layout: Draft, max_work: Int, edit rng: random.Rng) {
  crowded =
    List.filled_by(layout.counts.size, id => VarietyId(id)).filter(id => is_crowded_out(layout, id))
  for variety in crowded {
    start = layout.work
    spots = spots_for(layout, variety)
    for at in spots {
      if layout.work - start > max_work / crowded.size { break }
      take_run(edit layout, at, variety)
    }

    for at in rng.sample(spots, min(spots.size, max_new_donors)) {
      take_with_donor(edit layout, at, variety, edit rng)
    }
  }
}

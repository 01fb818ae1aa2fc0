// Makes do with fewer pollen trees. It shifts them about at random without uncovering anything
// or giving up a backup, and takes out each one that the others have made unnecessary.
import random
import ./draft { Draft }
import ./orchard { VarietyId }

const passes = 300

// Returns what's beside a new tree in its row, where that's unlike it and may take its place.
fn unlike_sides(layout: Draft, at: Size) -> List<VarietyId?> {
  if not layout.is_free(at) or layout.trees[at] is none { return [] }
  layout.sides(at)
    .filter_map(side => side)
    .map(side => layout.trees[side])
    .filter(beside => beside != layout.trees[at] and layout.allows(at, beside))
}

// Picks a spot within reach, and favours the closer ones, where a pollen tree can do the same job.
fn pick_nearby(layout: Draft, at: Size, edit rng: random.Rng) -> Size? {
  spots = layout.near.list(at)
  rng.sample(spots, min(spots.size, rng.between(1, 12)))
    .min_by(spot => orchard.squared_distance(layout.site.spots[at], layout.site.spots[spot]))
}

// Picks a spot from which the donor that has left `at` would reach all that are in want of it.
fn pick_in_reach(layout: Draft, at: Size, donor: VarietyId, edit rng: random.Rng) -> Size? {
  spots = layout.near.list(at)
  in_want =
    spots.filter(spot => layout.is_in_want_of(spot, donor)).map(spot => layout.site.spots[spot])
  for _ in spots {
    to = try rng.choice(spots)
    if in_want.all(spot => orchard.reaches(spot, layout.site.spots[to], layout.site.reach)) {
      return to
    }
  }

  none
}

// Tries to do without the tree at `at`, or else to move it. Returns where it is afterward.
fn shift(edit layout: Draft, at: Size, edit rng: random.Rng) -> Size {
  unlike = unlike_sides(layout, at)
  filler = rng.choice(unlike) else return at
  was = layout.trees[at] else return at
  is_single = unlike.size == layout.sides(at).count(side => side is not none)
  tree = if rng.chance(0.8) { was } else { rng.below(layout.counts.size) }

  before = layout.score()
  mark = layout.mark()
  layout.set(at, filler)
  if layout.score().beats(before) { return at }

  // With backups, pollen trees depend on one another, and a blind move seldom works.
  picked = if layout.site.needs_backup() {
    pick_in_reach(layout, at, was, edit rng)
  } else {
    pick_nearby(layout, at, edit rng)
  }

  if picked is some(to) and layout.allows(to, tree) {
    layout.set(to, tree)

    // A tie is kept, as a move only makes way for a later removal. A single tree makes one break at
    // the end of a row and two elsewhere, which would trap it.
    var after = layout.score()
    if is_single { after.breaks = before.breaks }
    if after <= before and not after.gives_up_backups(before) { return to }
  }

  layout.undo_to(mark)
  at
}

pub fn thin(edit layout: Draft, max_work: Int, edit rng: random.Rng) {
  var movable = List
    .filled_by(layout.trees.size, at => Size(at))
    .filter(at => not unlike_sides(layout, at).is_empty())

  // With backups the work runs out sooner, so none of it goes to trees that give no pollen.
  if layout.site.needs_backup() {
    movable.retain(at => layout.trees[at] is some(variety) and layout.suits[variety].has(true))
  }

  start = layout.work
  for _ in 0..passes {
    if layout.work - start > max_work { return }
    for edit at in movable { at = shift(edit layout, at, edit rng) }
  }
}

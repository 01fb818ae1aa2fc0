// Compares the planner with every possible layout of small, cramped orchards. The search is a
// heuristic, so this records how often it misses the best, and fails if that gets worse.
import random
import ./orchard { Orchard }
import ./planner
import ./samples { block, trees_of, variety }

// Eight spots, in which the wanted trees fit, with few or none to spare.
fn cramped(seed: Int) -> Orchard {
  var rng = random.new(seed)
  kinds = rng.between(2, 3)
  shapes: List<List<Int>> = [[8], [4, 4], [5, 3], [3, 3, 2], [2, 2, 2, 2]]
  var site = block(
    shapes[rng.below(shapes.size)],
    rng.between(2, 6),
    List.filled_by(kinds, id => {
      receivers = List
        .filled_by(kinds, other => Size(other))
        .filter(other => other != id and rng.chance(0.75))
      variety("V{id}", 0, receivers, is_pollen_only: rng.chance(0.1))
    }),
  )

  // Often the last variety is only there for its pollen.
  grown = kinds - rng.below(2)
  share_existing = if rng.chance(0.5) { 0.0 } else { 0.4 }
  for edit spot in site.spots {
    id = rng.below(grown)
    if rng.chance(share_existing) { spot.existing = id }
    if rng.chance(0.85) { site.varieties[id].wanted += 1 }
  }

  site
}

data Faults {
  uncovered: Int = 0,  // Trees with no donor, though some variety would suit them.
  short: Int = 0,
  extra: Int = 0,
  mixed_rows: Int = 0,
}

// Works out a layout's faults. It shares no code with the planner. In these orchards every variety
// flowers with every other, so only the table and the distance count.
data Judge {
  site: Orchard,
  neighbours: List<List<Size>>,
  is_coverable: List<Bool>,
  existing: List<Int>,
}

fn Judge.new(site: Orchard) -> Judge {
  spots = site.spots
  kinds = site.varieties.size
  Judge {
    site,
    neighbours: List.filled_by(
      spots.size,
      at => List.filled_by(spots.size, other => Size(other)).filter(other => {
        other != at
          and (spots[at].x - spots[other].x).pow(2) + (spots[at].y - spots[other].y).pow(2)
            <= site.reach * site.reach
      }),
    ),
    is_coverable: List.filled_by(
      kinds,
      id => site.varieties.any(donor => donor.pollinates.has(id)),
    ),
    existing: List.filled_by(kinds, id => spots.count(spot => spot.existing == id)),
  }
}

fn Judge.faults(self, trees: [Size?]) -> Faults {
  var faults = Faults {}
  for at, tree in trees {
    id = tree else continue
    if @site.varieties[id].is_pollen_only or not @is_coverable[id] { continue }
    has_donor = @neighbours[at].any(
      other => trees[other] is some(donor) and @site.varieties[donor].pollinates.has(id)
    )
    if not has_donor { faults.uncovered += 1 }
  }

  for id, kind in @site.varieties {
    count = trees.count(tree => tree == id)
    faults.short += max(kind.wanted - count, 0)
    faults.extra += max(count - max(kind.wanted, @existing[id]), 0)
  }

  for row in @site.rows {
    in_row = trees[row.first..row.end()]
    first = in_row.first_where(tree => tree is not none) else continue
    if in_row.any(tree => tree is not none and tree != first) { faults.mixed_rows += 1 }
  }

  faults
}

// Steps to the next layout as an odometer does. Returns false after the last one.
fn advance(site: Orchard, edit trees: List<Size?>) -> Bool {
  for at, spot in site.spots {
    if spot.existing is not none { continue }
    next = if trees[at] is some(id) { id + 1 } else { 0 }
    trees[at] = if next < site.varieties.size { next } else { none }
    if trees[at] is not none { return true }
  }

  false
}

// Returns how much of each fault some other layout avoids. Pollen comes first, whatever it costs,
// and then the wanted counts. Extra trees and mixed rows are avoidable if nothing else has to get
// worse.
fn Judge.avoidable(self, found: Faults) -> Faults {
  var trees = @site.spots.map(spot => spot.existing), least = found
  loop {
    other = @faults(trees)
    least.uncovered = min(least.uncovered, other.uncovered)
    if other.uncovered <= found.uncovered {
      least.short = min(least.short, other.short)
      if other.short <= found.short
          and other.extra <= found.extra
          and other.mixed_rows <= found.mixed_rows {
        least.extra = min(least.extra, other.extra)
        least.mixed_rows = min(least.mixed_rows, other.mixed_rows)
      }
    }

    if not advance(@site, edit trees) { break }
  }

  Faults {
    uncovered: found.uncovered - least.uncovered,
    short: found.short - least.short,
    extra: found.extra - least.extra,
    mixed_rows: found.mixed_rows - least.mixed_rows,
  }
}

fn avoidable_in(site: Orchard, marks: Str) -> Faults {
  judge = Judge(site)
  judge.avoidable(judge.faults(samples.drawn(site, marks).trees))
}

test "the judge sees what a poor layout could have avoided" {
  site = block([3, 3], 4, [variety("A", 2, [1]), variety("B", 2, [0])])
  expect avoidable_in(site, "AA. BB.") == Faults {}
  expect avoidable_in(site, "AA. .BB") == Faults { uncovered: 2 }
  expect avoidable_in(site, "A.. B..") == Faults { short: 2 }
  expect avoidable_in(site, "AAA BBB") == Faults { extra: 2 }
  expect avoidable_in(site, "AB. AB.") == Faults { mixed_rows: 2 }
}

test "in 400 cramped orchards, the search falls no further short of the best than it did" {
  set_time_limit(120s)
  var total = Faults {}
  for seed in 0..400 {
    site = cramped(seed)
    judge = Judge(site)
    trees = trees_of(planner.lay_out(site))
    avoidable = judge.avoidable(judge.faults(trees))
    total.uncovered += avoidable.uncovered
    total.short += avoidable.short
    total.extra += avoidable.extra
    total.mixed_rows += avoidable.mixed_rows
  }

  // These are the search's own figures, with no slack. When it improves, lower them to match.
  expect total.uncovered == 0
  expect total.short <= 8
  expect total.extra <= 20
  expect total.mixed_rows <= 3
}

// Counts the trees that have no donor, whatever the table says, and those that are at risk.
fn Judge.uncovered_and_at_risk(self, trees: [Size?]) -> (Int, Int) {
  var uncovered = 0, at_risk = 0
  for at, tree in trees {
    id = tree else continue
    if @site.varieties[id].is_pollen_only { continue }
    var first: Size? = none, is_backed_up = false
    for other in @neighbours[at] {
      donor = trees[other] else continue
      if not @site.varieties[donor].pollinates.has(id) { continue }
      if first is none {
        first = donor
      } else if @site.varieties[id].backup is :tree or first != donor {
        is_backed_up = true
      }
    }

    if first is none { uncovered += 1 } else if not is_backed_up { at_risk += 1 }
  }

  (uncovered, at_risk)
}

// Returns how many fewer trees could be at risk, with no more of them uncovered or missing.
fn Judge.avoidable_risk(self, found: [Size?]) -> Int {
  (uncovered, at_risk) = @uncovered_and_at_risk(found)
  short = @faults(found).short
  var trees = @site.spots.map(spot => spot.existing), least = at_risk
  while least > 0 {
    other = @uncovered_and_at_risk(trees)
    if other.0 <= uncovered and other.1 < least and @faults(trees).short <= short {
      least = other.1
    }

    if not advance(@site, edit trees) { break }
  }

  at_risk - least
}

test "the judge sees the risk that a poor layout could have avoided" {
  site = samples.with_backup(block([4], 6, [variety("A", 2, [1]), variety("B", 1, [0])]), :tree)
  expect Judge(site).avoidable_risk(samples.drawn(site, "AAB.").trees) == 2
  expect Judge(site).avoidable_risk(samples.drawn(site, "AABB").trees) == 0
}

test "in 100 cramped orchards, the search leaves no more trees needlessly at risk than it did" {
  set_time_limit(120s)
  var total = 0
  for seed in 0..100 {
    site = samples.with_backup(cramped(seed), if seed % 2 == 0 { :tree } else { :variety })
    total += Judge(site).avoidable_risk(trees_of(planner.lay_out(site)))
  }

  // This is the search's own figure, with no slack. When it improves, lower it to match.
  expect total <= 15
}

// One row is given away. Returns none unless it has more free spots than its variety lacks, which
// leaves the search a choice of spots.
fn cramped_with_a_spare_given_spot(seed: Int) -> Orchard? {
  var rng = random.new(seed + 1), site = cramped(seed)
  row = rng.below(site.rows.size)
  id = rng.below(site.varieties.size)
  for edit spot in site.spots {
    if spot.row == row { spot.given = id }
  }

  held = site.spots.count(spot => (spot.existing else spot.given) == id)
  if held > site.varieties[id].wanted { site } else { none }
}

// Returns how many fewer trees could be uncovered with the same order, just by choosing other spots
// of the given row.
fn Judge.avoidable_in_given_row(self, found: [Size?]) -> Int {
  choices = List
    .filled_by(found.size, at => Size(at))
    .filter(at => @site.spots[at].given is not none and @site.spots[at].existing is none)
  uncovered = @faults(found).uncovered
  var least = uncovered, trees = copy found
  for picks in 0..1 << choices.size {
    for place, at in choices {
      trees[at] = if (picks >> place) % 2 == 1 { @site.spots[at].given } else { none }
    }

    if trees.count(tree => tree is none) == found.count(tree => tree is none) {
      least = min(least, @faults(trees).uncovered)
    }
  }

  uncovered - least
}

test "in a given row that has spots to spare, no other choice of them would cover more trees" {
  set_time_limit(120s)
  var total = 0
  for seed in 0..400 {
    site = cramped_with_a_spare_given_spot(seed) else continue
    total += Judge(site).avoidable_in_given_row(trees_of(planner.lay_out(site)))
  }

  expect total == 0
}

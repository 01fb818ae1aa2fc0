// The last word on trees beyond the wanted counts. The search takes out those that nothing needs,
// but it goes by its own unproved bookkeeping, so its answer is held to the survey here.
import ./coverage { Cell }
import ./holdings
import ./nearby { Nearby }
import ./orchard { Orchard }
import ./plan { Plan }

pub spec fn tree_count(cells: [Cell], variety: Int) -> Int {
  cells.count(cell => cell.variety() is some(planted) and planted == variety)
}

// It's a new tree, of a variety that the map has more of than the grower wanted. If it's in a given
// row, that variety's given rows also hold more new trees than it lacked.
pub spec fn is_extra(site: Orchard, cells: [Cell], at: Int) -> Bool {
  0 <= at < min(cells.size, site.spots.size)
    and cells[at] is :new(variety)
    and variety < site.varieties.size
    and tree_count(cells, variety) > site.varieties[variety].wanted
    and (site.spots[at].given is none
      or holdings.held(site, cells, variety) > holdings.lacked(site, variety))
}

// The receiver needs pollen, and would have none without this donor.
pub spec fn depends_on(site: Orchard, cells: [Cell], receiver: Int, donor: Int) -> Bool {
  coverage.gives_pollen(site, cells, donor, receiver)
    and coverage.needs_pollen(site, cells[receiver])
    and every other in 0..cells.size {
      other == donor or not coverage.gives_pollen(site, cells, other, receiver)
    }
}

pub spec fn is_needed(site: Orchard, cells: [Cell], at: Int) -> Bool {
  any receiver in 0..cells.size { depends_on(site, cells, receiver, at) }
}

// The receiver is backed up, and would be at risk without this donor.
pub spec fn backup_depends_on(site: Orchard, cells: [Cell], receiver: Int, donor: Int) -> Bool {
  coverage.has_backup(site, cells, receiver) and every a in 0..cells.size {
    every b in 0..cells.size {
      if coverage.is_backup_pair(site, cells, a, b, receiver) { a == donor or b == donor }
    }
  }
}

pub spec fn is_needed_as_backup(site: Orchard, cells: [Cell], at: Int) -> Bool {
  any receiver in 0..cells.size { backup_depends_on(site, cells, receiver, at) }
}

pub spec fn is_wasted(made: Plan, at: Int) -> Bool {
  is_extra(made.site, made.cells, at)
    and not is_needed(made.site, made.cells, at)
    and not is_needed_as_backup(made.site, made.cells, at)
}

// Returns the one donor that the tree at this spot depends on, if there is one.
fn only_donor(made: Plan, at: Size) -> Size? {
  require at < made.cells.size
  claim if result is some(donor) { depends_on(made.site, made.cells, at, donor) }
  claim every donor in 0..made.cells.size {
    if depends_on(made.site, made.cells, at, donor) { result is some(found) and found == donor }
  }

  :covered(supply) = made.standings[at] else return none
  proof alone_if_counted_once(
    made.cells.size,
    supply.nearest,
    donor => coverage.gives_pollen(made.site, made.cells, donor, at),
  )
  if supply.donors == 1 { supply.nearest } else { none }
}

proof fn alone_if_counted_once(end: Int, one: Int, passes: fn(Int) -> Bool) {
  require 0 <= one < end and passes(one)
  claim (range_list(0, end).count(passes) == 1)
    == every other in 0..end { other == one or not passes(other) }

  count_differs_at(range_list(0, end), one, passes, other => other != one and passes(other))
}

fn needed_trees(made: Plan) -> List<Bool> {
  claim result.size == made.cells.size
  claim every at, needed in result { needed == is_needed(made.site, made.cells, at) }

  var needed = List.filled(made.cells.size, false)
  for receiver in 0..made.cells.size {
    invariant every at in 0..needed.size {
      needed[at] == any earlier in 0..receiver { depends_on(made.site, made.cells, earlier, at) }
    }

    if only_donor(made, receiver) is some(donor) { needed[donor] = true }
  }

  needed
}

fn would_lose_backup(made: Plan, near: Nearby, receiver: Size, lost: Size) -> Bool {
  proved require identical(near.spots, made.site.spots) and near.reach == made.site.reach
  claim result == backup_depends_on(made.site, made.cells, receiver, lost)

  if not made.standings[receiver].is_backed_up() { return false }
  left = coverage.donors_of(made.site, near, made.cells, receiver).filter(donor => donor != lost)
  coverage.reserve_from(left, made.site, made.cells, receiver) is :at_risk
}

fn is_a_needed_backup(made: Plan, near: Nearby, at: Size) -> Bool {
  proved require identical(near.spots, made.site.spots) and near.reach == made.site.reach
  claim result == is_needed_as_backup(made.site, made.cells, at)

  near.list(at).any(receiver => would_lose_backup(made, near, receiver, at))
}

pub fn tree_counts(made: Plan) -> List<Int> {
  claim result.size == made.site.varieties.size
  claim every variety, count in result { count == tree_count(made.cells, variety) }

  var counts = List.filled(made.site.varieties.size, 0)
  for cell in made.cells {
    if cell.variety() is some(variety) { counts[variety] += 1 }
  }

  counts
}

pub fn find_wasted(made: Plan) -> Size? {
  claim if result is some(at) { is_wasted(made, at) }
  claim if result is none {
    every at in 0..made.cells.size { not is_wasted(made, at) }
  }

  needed = needed_trees(made)
  counts = tree_counts(made)
  surpluses = holdings.surpluses(made)
  near = Nearby(made.site)
  for at, cell in made.cells {
    :new(variety) = cell else continue
    if counts[variety] <= made.site.varieties[variety].wanted or needed[at] { continue }
    if made.site.spots[at].given is not none and surpluses[variety] <= 0 { continue }
    if not is_a_needed_backup(made, near, at) { return at }
  }

  none
}

// Takes out wasted trees until there are none.
pub fn trim(take proposed: Plan) -> Plan {
  claim identical(result.site, proposed.site)
  claim every at in 0..result.cells.size { not is_wasted(result, at) }

  // No tree is added or moved, none loses its pollen, and no wanted tree is lost.
  claim every at, cell in result.cells { cell is :empty or cell == proposed.cells[at] }
  claim every at, standing in result.standings {
    if standing is :uncovered { proposed.standings[at] is :uncovered }
  }

  claim every id, variety in result.site.varieties {
    tree_count(result.cells, id) >= min(tree_count(proposed.cells, id), variety.wanted)
  }

  var made = proposed
  while find_wasted(made) is some(at) { made = without(made, at) }

  made
}

fn without(made: Plan, wasted: Size) -> Plan {
  proved require is_wasted(made, wasted)
  claim identical(result.site, made.site)
  claim result.cells == made.cells.with_item_at(wasted, :empty)
  claim every at, standing in result.standings {
    if standing is :uncovered { made.standings[at] is :uncovered }
  }

  var trees = made.cells.map(cell => cell.variety())
  trees[wasted] = none
  Plan(copy made.site, trees)
}

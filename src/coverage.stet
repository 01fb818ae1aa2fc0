// Judges which trees on a map have pollen. It shares no bookkeeping with the search for a layout.
import ./nearby { Nearby }
import ./orchard { Backup, Orchard, VarietyId }

// What the map shows at one spot.
pub type Cell = empty | existing(VarietyId) | new(VarietyId)

pub fn Cell.variety(self) -> VarietyId? {
  // The claims below lean on this function, so it has its own.
  claim (result is none) == (self is :empty)
  claim if result is some(variety) { self == :existing(variety) or self == :new(variety) }

  match self {
    :empty => none
    :existing(variety) | :new(variety) => variety
  }
}

// Whether a covered tree has the backup that its variety needs.
pub type Reserve = not_needed | at_risk | backed_up

// `nearest` is the spot of the closest donor. `days` is how long the best donor's bloom overlaps
// the tree's, in that donor's worst season.
pub data Supply { donors: Size, nearest: Size, days: Int, reserve: Reserve }

pub type Standing = no_tree | needs_no_pollen | uncovered | covered(Supply)

pub fn Standing.is_at_risk(self) -> Bool { self is :covered(supply) and supply.reserve is :at_risk }

pub fn Standing.is_backed_up(self) -> Bool {
  self is :covered(supply) and supply.reserve is :backed_up
}

// The tree at `donor` is a different tree from the one at `receiver`, is compatible with it, is
// within reach, and flowers with it in every season.
pub spec fn gives_pollen(site: Orchard, cells: [Cell], donor: Int, receiver: Int) -> Bool {
  donor != receiver
    and 0 <= donor < min(cells.size, site.spots.size)
    and 0 <= receiver < min(cells.size, site.spots.size)
    and cells[donor].variety() is some(giving)
    and cells[receiver].variety() is some(taking)
    and orchard.is_suitable(site, giving, taking)
    and orchard.is_within(site.spots[donor], site.spots[receiver], site.reach)
}

// The standing is the true one. In particular, a tree is uncovered exactly when it needs pollen and
// no tree in the whole orchard gives it any.
pub spec fn is_earned(standing: Standing, site: Orchard, cells: [Cell], at: Int) -> Bool {
  0 <= at < cells.size and match standing {
    :no_tree => cells[at] is :empty
    :needs_no_pollen => cells[at].variety() is some(variety)
      and variety < site.varieties.size
      and site.varieties[variety].is_pollen_only
    :uncovered => needs_pollen(site, cells[at])
      and every donor in 0..cells.size { not gives_pollen(site, cells, donor, at) }
    :covered(supply) => needs_pollen(site, cells[at])
      and gives_pollen(site, cells, supply.nearest, at)
      and supply.donors == donor_count(site, cells, at)
      and none_is_nearer(supply.nearest, site, cells, at)
      and is_best_overlap(supply.days, site, cells, at)
      and supply.reserve == true_reserve(site, cells, at)
  }
}

pub spec fn needs_pollen(site: Orchard, cell: Cell) -> Bool {
  cell.variety() is some(variety)
    and variety < site.varieties.size
    and not site.varieties[variety].is_pollen_only
}

pub spec fn donor_count(site: Orchard, cells: [Cell], at: Int) -> Int {
  range_list(0, cells.size).count(donor => gives_pollen(site, cells, donor, at))
}

pub spec fn none_is_nearer(nearest: Int, site: Orchard, cells: [Cell], at: Int) -> Bool {
  0 <= nearest < site.spots.size and every donor in 0..cells.size {
    if gives_pollen(site, cells, donor, at) {
      orchard.separation_squared(site.spots[nearest], site.spots[at])
        <= orchard.separation_squared(site.spots[donor], site.spots[at])
    }
  }
}

// Some donor flowers with the tree for this many days in every season, and none does for more.
pub spec fn is_best_overlap(days: Int, site: Orchard, cells: [Cell], at: Int) -> Bool {
  (any donor in 0..cells.size { gives_pollen_for(days, site, cells, donor, at) })
    and every donor in 0..cells.size { not gives_pollen_for(days + 1, site, cells, donor, at) }
}

pub spec fn gives_pollen_for(days: Int, site: Orchard, cells: [Cell], donor: Int, at: Int) -> Bool {
  gives_pollen(site, cells, donor, at)
    and cells[donor].variety() is some(giving)
    and cells[at].variety() is some(taking)
    and orchard.always_flower_together(site, giving, taking, days)
}

pub spec fn backup_for(site: Orchard, cells: [Cell], at: Int) -> Backup {
  if 0 <= at < cells.size and cells[at].variety() is some(id) and id < site.varieties.size {
    site.varieties[id].needed_backup()
  } else {
    :unneeded
  }
}

// These are two donors of the tree at `at`, and of two varieties if that's the backup it needs.
pub spec fn is_backup_pair(site: Orchard, cells: [Cell], a: Int, b: Int, at: Int) -> Bool {
  gives_pollen(site, cells, a, at)
    and gives_pollen(site, cells, b, at)
    and match backup_for(site, cells, at) {
      :unneeded => false
      :tree => a != b
      :variety => cells[a].variety() != cells[b].variety()
    }
}

pub spec fn has_backup(site: Orchard, cells: [Cell], at: Int) -> Bool {
  any a in 0..cells.size {
    any b in 0..cells.size { is_backup_pair(site, cells, a, b, at) }
  }
}

pub spec fn true_reserve(site: Orchard, cells: [Cell], at: Int) -> Reserve {
  if backup_for(site, cells, at) is :unneeded { return :not_needed }
  if has_backup(site, cells, at) { :backed_up } else { :at_risk }
}

pub fn is_donor(site: Orchard, cells: [Cell], donor: Size, receiver: Size) -> Bool {
  claim result == gives_pollen(site, cells, donor, receiver)

  giving = cells[donor].variety() else return false
  taking = cells[receiver].variety() else return false
  donor != receiver
    and site.suits(giving, taking)
    and orchard.reaches(site.spots[donor], site.spots[receiver], site.reach)
}

pub fn donors_of(site: Orchard, near: Nearby, cells: [Cell], at: Size) -> List<Size> {
  proved require identical(near.spots, site.spots) and near.reach == site.reach
  claim every donor in result { gives_pollen(site, cells, donor, at) }
  claim every donor in 0..cells.size {
    if gives_pollen(site, cells, donor, at) { result.has(donor) }
  }

  claim result.size == donor_count(site, cells, at)

  donors = near.list(at).filter(spot => is_donor(site, cells, spot, at))
  proof counts_each_once(donors, cells.size, donor => gives_pollen(site, cells, donor, at))
  donors
}

// A list that has each number that passes a test, once and nothing else, is as long as their count.
proof fn counts_each_once(found: [Int], end: Int, passes: fn(Int) -> Bool) {
  require every i in 0..found.size {
    every j in 0..i { found[i] != found[j] }
  }

  require every number in found { 0 <= number < end and passes(number) }
  require every number in 0..end {
    if passes(number) { found.has(number) }
  }

  claim found.size == range_list(0, end).count(passes)

  expected = range_list(0, end).filter(passes)
  prove every number in found { range_list(0, end)[number] == number }
  pigeonhole(found, number => number, expected)
  pigeonhole(expected, number => number, found)
}

// Returns the reserve that the tree at `at` has from just these of its donors.
pub fn reserve_from(donors: [Size], site: Orchard, cells: [Cell], at: Size) -> Reserve {
  proved require every donor in donors { gives_pollen(site, cells, donor, at) }
  claim (result is :not_needed) == (backup_for(site, cells, at) is :unneeded)
  claim (result is :backed_up) == any a in donors {
    any b in donors { is_backup_pair(site, cells, a, b, at) }
  }

  variety = cells[at].variety() else return :not_needed
  has_two = match site.varieties[variety].needed_backup() {
    :unneeded => return :not_needed
    :tree => donors.any(donor => donor != donors[0])
    :variety => donors.any(donor => cells[donor].variety() != cells[donors[0]].variety())
  }

  if has_two { :backed_up } else { :at_risk }
}

fn standing_at(site: Orchard, near: Nearby, cells: [Cell], at: Size) -> Standing {
  proved require identical(near.spots, site.spots) and near.reach == site.reach
  claim is_earned(result, site, cells, at)

  variety = cells[at].variety() else return :no_tree
  if site.varieties[variety].is_pollen_only { return :needs_no_pollen }

  donors = donors_of(site, near, cells, at)
  nearest = donors.min_by(spot => orchard.squared_distance(site.spots[spot], site.spots[at]))
    else return :uncovered

  var days = 0
  for done, donor in donors {
    invariant days >= 0
    invariant (done == 0 and days == 0)
      or any i in 0..done { gives_pollen_for(days, site, cells, donors[i], at) }
    invariant every i in 0..done { not gives_pollen_for(days + 1, site, cells, donors[i], at) }

    giving = cells[donor].variety() else panic("a donor is a tree")
    days = max(days, site.shortest_overlap(giving, variety))
  }

  :covered(Supply {
    donors: donors.size,
    nearest,
    days,
    reserve: reserve_from(donors, site, cells, at),
  })
}

// Returns the standing of each spot.
pub fn survey(site: Orchard, cells: [Cell]) -> List<Standing> {
  claim result.size == cells.size
  claim every at, standing in result { is_earned(standing, site, cells, at) }

  near = Nearby(site)
  List.filled_by(cells.size, at => standing_at(site, near, cells, at))
}

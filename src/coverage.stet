// Judges which trees on a map have pollen. It shares no bookkeeping with the search for a layout.
import ./nearby { Nearby }
import ./orchard { Orchard, VarietyId }

// What the map shows at one spot.
pub type Cell = empty | existing(VarietyId) | new(VarietyId)

pub fn Cell.variety(self) -> VarietyId? {
  // The claims below lean on this function, so it has its own.
  claim (result is none) == (self is :empty)
  claim if result is some(variety) { self == :existing(variety) or self == :new(variety) }

  match self {
    :empty => none
    :existing(variety) | :new(variety) => variety
  }
}

// `nearest` is the spot of the closest donor. `days` is how long the best donor's bloom overlaps
// the tree's, in that donor's worst season.
pub data Supply { donors: Size, nearest: Size, days: Int }

pub type Standing = no_tree | needs_no_pollen | uncovered | covered(Supply)

// The tree at `donor` is a different tree from the one at `receiver`, is compatible with it, is
// within reach, and flowers with it in every season.
pub spec fn gives_pollen(site: Orchard, cells: [Cell], donor: Int, receiver: Int) -> Bool {
  donor != receiver
    and 0 <= donor < min(cells.size, site.spots.size)
    and 0 <= receiver < min(cells.size, site.spots.size)
    and cells[donor].variety() is some(giving)
    and cells[receiver].variety() is some(taking)
    and orchard.is_suitable(site, giving, taking)
    and orchard.is_within(site.spots[donor], site.spots[receiver], site.reach)
}

// The standing is the true one. In particular, a tree is uncovered exactly when it needs pollen and
// no tree in the whole orchard gives it any.
pub spec fn is_earned(standing: Standing, site: Orchard, cells: [Cell], at: Int) -> Bool {
  0 <= at < cells.size and match standing {
    :no_tree => cells[at] is :empty
    :needs_no_pollen => cells[at].variety() is some(variety)
      and variety < site.varieties.size
      and site.varieties[variety].is_pollen_only
    :uncovered => needs_pollen(site, cells[at])
      and every donor in 0..cells.size { not gives_pollen(site, cells, donor, at) }
    :covered(supply) =>
      needs_pollen(site, cells[at]) and gives_pollen(site, cells, supply.nearest, at)
  }
}

pub spec fn needs_pollen(site: Orchard, cell: Cell) -> Bool {
  cell.variety() is some(variety)
    and variety < site.varieties.size
    and not site.varieties[variety].is_pollen_only
}

pub fn is_donor(site: Orchard, cells: [Cell], donor: Size, receiver: Size) -> Bool {
  claim result == gives_pollen(site, cells, donor, receiver)

  giving = cells[donor].variety() else return false
  taking = cells[receiver].variety() else return false
  donor != receiver
    and site.suits(giving, taking)
    and orchard.reaches(site.spots[donor], site.spots[receiver], site.reach)
}

fn standing_at(site: Orchard, near: Nearby, cells: [Cell], at: Size) -> Standing {
  proved require identical(near.spots, site.spots) and near.reach == site.reach
  claim is_earned(result, site, cells, at)

  variety = cells[at].variety() else return :no_tree
  if site.varieties[variety].is_pollen_only { return :needs_no_pollen }

  donors = near.list(at).filter(spot => is_donor(site, cells, spot, at))
  nearest = donors.min_by(spot => orchard.squared_distance(site.spots[spot], site.spots[at]))
    else return :uncovered

  var days = 0
  for giving in donors.filter_map(spot => cells[spot].variety()) {
    days = max(days, site.shortest_overlap(giving, variety))
  }

  :covered(Supply { donors: donors.size, nearest, days })
}

// Returns the standing of each spot.
pub fn survey(site: Orchard, cells: [Cell]) -> List<Standing> {
  claim result.size == cells.size
  claim every at, standing in result { is_earned(standing, site, cells, at) }

  near = Nearby(site)
  List.filled_by(cells.size, at => standing_at(site, near, cells, at))
}

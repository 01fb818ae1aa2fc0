// Measures what a plan's given rows hold against what their varieties lacked.
import ./coverage { Cell }
import ./orchard { Orchard }
import ./plan { Plan }
import ./targets

// How many more trees of a variety the grower wants than already stand.
pub spec fn lacked(site: Orchard, id: Int) -> Int {
  if not (0 <= id < site.varieties.size) { return 0 }
  max(site.varieties[id].wanted - targets.existing_count(site, id), 0)
}

spec fn is_held(site: Orchard, cells: [Cell], id: Int, at: Int) -> Bool {
  0 <= at < min(site.spots.size, cells.size)
    and site.spots[at].given is some(owner)
    and owner == id
    and cells[at] is :new(_)
}

// How many new trees stand in the rows that are given to a variety.
pub spec fn held(site: Orchard, cells: [Cell], id: Int) -> Int {
  range_list(0, cells.size).count(at => is_held(site, cells, id, at))
}

// The spot is empty, though its row's variety lacked more trees than its given rows hold.
pub spec fn is_unfilled(made: Plan, at: Int) -> Bool {
  0 <= at < min(made.site.spots.size, made.cells.size)
    and made.cells[at] is :empty
    and made.site.spots[at].given is some(id)
    and held(made.site, made.cells, id) < lacked(made.site, id)
}

// Returns how many more new trees each variety's given rows hold than it lacked.
pub fn surpluses(made: Plan) -> List<Int> {
  claim result.size == made.site.varieties.size
  claim every id, surplus in result {
    surplus == held(made.site, made.cells, id) - lacked(made.site, id)
  }

  var counts = List.filled(made.site.varieties.size, 0)
  for at, spot in made.site.spots {
    invariant every id, count in counts {
      count == range_list(0, at).count(earlier => is_held(made.site, made.cells, id, earlier))
    }

    if spot.given is some(id) and made.cells[at] is :new(_) { counts[id] += 1 }
  }

  existing = targets.existing_counts(made.site)
  List.filled_by(
    counts.size,
    id => counts[id] - max(made.site.varieties[id].wanted - existing[id], 0),
  )
}

pub fn has_unfilled_spot(made: Plan) -> Bool {
  claim result == any at in 0..made.cells.size { is_unfilled(made, at) }

  spare = surpluses(made)
  for at, spot in made.site.spots {
    if spot.given is some(id) and made.cells[at] is :empty and spare[id] < 0 { return true }
  }

  false
}

// Measures what a plan's given rows hold against what their varieties lacked.
import ./coverage { Cell }
import ./orchard { Orchard }
import ./plan { Plan }
import ./targets

// How many more trees of a variety the grower wants than already stand.
pub spec fn lacked(site: Orchard, id: Int) -> Int {
  if not (0 <= id < site.varieties.size) { return 0 }
  max(site.varieties[id].wanted - targets.existing_count(site, id), 0)
}

spec fn is_held(site: Orchard, cells: [Cell], id: Int, at: Int) -> Bool {
  0 <= at < min(site.spots.size, cells.size)
    and site.spots[at].given is some(owner)
    and owner == id
    and cells[at] is :new(_)
}

// How many new trees stand in the rows that are given to a variety.
pub spec fn held(site: Orchard, cells: [Cell], id: Int) -> Int {
  range_list(0, cells.size).count(at => is_held(site, cells, id, at))
}

// The spot is empty, though its row's variety lacked more trees than its given rows hold.
pub spec fn is_unfilled(made: Plan, at: Int) -> Bool {
  0 <= at < min(made.site.spots.size, made.cells.size)
    and made.cells[at] is :empty
    and made.site.spots[at].given is some(id)
    and held(made.site, made.cells, id) < lacked(made.site, id)
}

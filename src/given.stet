// Looks after the rows that the grower gave to a variety. They're filled before any other stage,
// and the rest of the search works around them.
import ./draft { Draft }

// Returns the free spots of the given rows, in the order of the map.
fn spots_of(layout: Draft) -> List<Size> {
  layout.site.rows
    .filter(row => layout.site.spots[row.first].given is not none)
    .sorted_by(row => (row.x, row.y))
    .flat_map(row => List.filled_by(row.size, step => Size(row.first + step)))
    .filter(at => layout.is_free(at))
}

// Plants the given rows, with or without pollen, for as long as their varieties are lacking.
pub fn fill(edit layout: Draft) {
  for at in spots_of(layout) {
    variety = layout.site.spots[at].given else panic("its row is given")
    if layout.counts[variety] < layout.targets[variety].limit { layout.set(at, variety) }
  }
}

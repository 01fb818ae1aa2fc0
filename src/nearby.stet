// Finds the spots within reach of a spot, without looking at the whole orchard.
import ./orchard { Length, Orchard, Spot }

data Member { y: Int, spot: Size }

// The spots that share an x, in order of y.
data Line { x: Int, members: List<Member> }

pub type Nearby { lines: List<Line>, spots: List<Spot>, reach: Length }

pub fn Nearby.new(site: Orchard) -> Nearby {
  var lines = List<Line>()
  for row in site.rows.sorted_by(row => (row.x, row.y)) {
    if lines.last()?.x != row.x { lines.push(Line { x: row.x, members: [] }) }
    edit line = lines[lines.size - 1]
    for spot in row.first..row.end() { line.members.push(Member { y: site.spots[spot].y, spot }) }
  }

  Nearby { lines, spots: site.spots, reach: site.reach }
}

// Visits every other spot that's within reach of the spot `at`.
pub fn Nearby.each(self, at: Size, visit: fn(Size)) {
  centre = @spots[at]
  for line in @lines[@lines.partition_point(line => line.x < centre.x - @reach)..] {
    across = line.x - centre.x
    if across > @reach { break }
    along = (@reach * @reach - across * across).isqrt()
    first = line.members.partition_point(member => member.y < centre.y - along)
    for member in line.members[first..] {
      if member.y > centre.y + along { break }
      if member.spot != at { visit(member.spot) }
    }
  }
}

pub fn Nearby.list(self, at: Size) -> List<Size> {
  var found = List<Size>()
  @each(at, spot => found.push(spot))
  found
}

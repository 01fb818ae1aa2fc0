// Finds the spots within reach of a spot, without looking at the whole orchard.
import ./orchard { Coordinate, Length, Orchard, Spot }

data Member { y: Coordinate, spot: Size }

// The spots that share an x, in order of y.
data Line { x: Coordinate, members: List<Member> }

pub type Nearby { lines: List<Line>, pub readonly spots: List<Spot>, pub readonly reach: Length }
  // Every spot is filed exactly once, under its own position.
  claim are_in_order(@lines)
  claim every line in @lines { is_true_to(line, @spots) }
  claim every at in 0..@spots.size { is_listed(at, @lines) }

spec fn are_in_order(lines: [Line]) -> Bool {
  every j in 0..lines.size {
    every i in 0..j { lines[i].x < lines[j].x }
  }
}

// Each member stands where the line says, and they are in order, with no spot twice.
spec fn is_true_to(line: Line, spots: [Spot]) -> Bool {
  every j, member in line.members {
    member.spot < spots.size
      and spots[member.spot].x == line.x
      and spots[member.spot].y == member.y
      and every i in 0..j {
        line.members[i].y <= member.y and line.members[i].spot != member.spot
      }
  }
}

spec fn is_on(at: Int, line: Line) -> Bool {
  any member in line.members { member.spot == at }
}

spec fn is_listed(at: Int, lines: [Line]) -> Bool {
  any line in lines { is_on(at, line) }
}

pub fn Nearby.new(site: Orchard) -> Nearby {
  claim identical(result.spots, site.spots) and result.reach == site.reach

  spots = site.spots
  var order = List.filled_by(spots.size, at => Size(at))
  order.sort_by(at => (spots[at].x, spots[at].y))
  var lines = List<Line>()
  for done, spot in order {
    invariant every i in 0..done { is_listed(order[i], lines) }
    invariant every line in lines {
      every j in done..order.size { line.x <= spots[order[j]].x }
    }

    invariant every line in lines {
      every member in line.members {
        every j in done..order.size {
          member.spot != order[j] and (line.x < spots[order[j]].x or member.y <= spots[order[j]].y)
        }
      }
    }

    if lines.last()?.x != spots[spot].x { lines.push(Line { x: spots[spot].x, members: [] }) }
    lines[lines.size - 1].members.push(Member { y: spots[spot].y, spot })
  }

  Nearby { lines, spots, reach: site.reach }
}

// Returns the range of the lines that pass within reach of the centre.
fn Nearby.lines_near(self, centre: Spot) -> (Size, Size) {
  claim result.0 <= result.1 <= @lines.size
  claim every i, line in @lines {
    (result.0 <= i < result.1) == (centre.x - @reach <= line.x <= centre.x + @reach)
  }

  first = @lines.partition_point(line => line.x < centre.x - @reach)
  var end = first
  while end < @lines.size and @lines[end].x <= centre.x + @reach { end += 1 }
  (first, end)
}

// Returns the range of the members that are within reach of the centre.
fn Line.members_near(self, centre: Spot, reach: Length) -> (Size, Size) {
  proved require centre.x - reach <= @x <= centre.x + reach
  proved require every j in 0..@members.size {
    every i in 0..j { @members[i].y <= @members[j].y }
  }

  claim result.0 <= result.1 <= @members.size
  claim every i, member in @members {
    (result.0 <= i < result.1)
      == ((@x - centre.x) * (@x - centre.x) + (member.y - centre.y) * (member.y - centre.y)
        <= reach * reach)
  }

  across = @x - centre.x
  along = (reach * reach - across * across).isqrt()
  first = @members.partition_point(member => member.y < centre.y - along)
  var end = first
  while end < @members.size and @members[end].y <= centre.y + along { end += 1 }
  (first, end)
}

pub spec fn is_neighbour(spots: [Spot], reach: Int, spot: Int, at: Int) -> Bool {
  spot != at
    and 0 <= spot < spots.size
    and 0 <= at < spots.size
    and orchard.is_within(spots[spot], spots[at], reach)
}

// Returns every other spot that's within reach of the spot `at`, once each.
pub fn Nearby.list(self, at: Size) -> List<Size> {
  claim every spot in result { is_neighbour(@spots, @reach, spot, at) }
  claim every spot in 0..@spots.size {
    if is_neighbour(@spots, @reach, spot, at) { result.has(spot) }
  }

  claim result.all_distinct(spot => spot)

  var found = List<Size>()
  centre = @spots[at]
  (first_line, end_line) = @lines_near(centre)
  for number in first_line..end_line {
    invariant every spot in found {
      is_neighbour(@spots, @reach, spot, at)
        and every l in number..@lines.size { @spots[spot].x < @lines[l].x }
    }

    line = @lines[number]
    (first, end) = line.members_near(centre, @reach)
    for place in first..end {
      invariant every spot in found {
        is_neighbour(@spots, @reach, spot, at)
          and @spots[spot].x <= line.x
          and every p in place..line.members.size { line.members[p].spot != spot }
      }

      invariant every l in 0..number {
        every member in @lines[l].members {
          if is_neighbour(@spots, @reach, member.spot, at) { found.has(member.spot) }
        }
      }

      invariant every p in 0..place {
        if is_neighbour(@spots, @reach, line.members[p].spot, at) {
          found.has(line.members[p].spot)
        }
      }

      spot = line.members[place].spot
      if spot != at { found.push(spot) }
    }
  }

  found
}

fn bloom(first: i32, last: i32) -> Bloom { Bloom { first, last } }

// The table says that variety 0 pollinates variety 1, which flowers on days 10 to 20, or 30 to 40.
fn pair(early: Bloom, late: Bloom, min_overlap: Days = 1) -> Orchard {
  donor = Variety { name: "Cox", wanted: 1, blooms: [early, late], pollinates: [1] }
  receiver = Variety { name: "Bramley", wanted: 1, blooms: [bloom(10, 20), bloom(30, 40)] }
  Orchard { seasons: ["early", "late"], varieties: [donor, receiver], reach: 500, min_overlap }
}

test "compatibility works only in the direction that's listed" {
  orchard = pair(bloom(10, 20), bloom(30, 40))
  expect orchard.suits(0, 1)
  expect not orchard.suits(1, 0)
  expect not orchard.suits(0, 0)
}

test "a donor that misses one season doesn't suit" {
  expect not pair(bloom(1, 9), bloom(30, 40)).suits(0, 1)
  expect not pair(bloom(10, 20), bloom(41, 50)).suits(0, 1)
}

test "the first and last days of a bloom count" {
  expect pair(bloom(1, 10), bloom(40, 50)).suits(0, 1)
  expect not pair(bloom(1, 11), bloom(40, 50), min_overlap: 2).suits(0, 1)
  expect pair(bloom(1, 11), bloom(39, 50), min_overlap: 2).suits(0, 1)
}

test "reach is a straight line, and includes its edge" {
  origin = Spot { row: 0, x: 0, y: 0 }
  expect reaches(origin, Spot { row: 1, x: -300, y: 400 }, 500)
  expect not reaches(origin, Spot { row: 1, x: -300, y: 401 }, 500)
  expect not reaches(origin, Spot { row: 1, x: 1_000_000_000_000, y: 0 }, 500)
}

test "a row's spots are evenly spaced from its start" {
  var orchard = pair(bloom(1, 2), bloom(3, 4))
  orchard.add_row("1", 0, 0, 100, 1)
  orchard.add_row("2", 400, -50, 150, 3)
  expect orchard.spots[1..].map(spot => (spot.row, spot.x, spot.y))
    == [(1, 400, -50), (1, 400, 100), (1, 400, 250)]
  expect (orchard.rows[1].first, orchard.rows[1].end()) == (1, 4)
}

test "the map's order is by x, and then by y" {
  var orchard = pair(bloom(1, 2), bloom(3, 4))
  orchard.add_row("East", 400, -900, 100, 1)
  orchard.add_row("Far west", 0, 900, 100, 1)
  orchard.add_row("Near west", 0, 0, 100, 1)
  expect in_map_order(orchard.rows).map(row => row.name) == ["Near west", "Far west", "East"]
}

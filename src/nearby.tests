import ./samples { block }

test "a spot exactly at the reach is found, across rows as well as along them" {
  expect Nearby(block([5, 5, 5, 5], 4, [])).list(7) == [2, 5, 6, 8, 9, 12]
}

test "the search visits the same spots that the survey lists" (seed: u32) {
  site = samples.awkward(seed)
  near = Nearby(site)
  for at in 0..site.spots.size {
    var visited = List<Size>()
    near.each(at, spot => visited.push(spot))
    expect visited == near.list(at)
  }
}

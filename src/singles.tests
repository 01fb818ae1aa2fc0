import ./orchard { Orchard }
import ./samples { block, picture, variety }

// Plants the first variety in the first spots, and then closes the gaps.
fn closed(site: Orchard, planted: Int) -> Draft {
  var layout = Draft(site), rng = random.new(1)
  for at in 0..planted {
    if layout.is_free(at) { layout.set(at, 0) }
  }

  close_gaps(edit layout, edit rng)
  layout
}

test "pollen trees are as far apart as their reach allows" {
  site = block([15], 4, [variety("A", 15, [1]), variety("B", 0, [0])])
  expect picture(site, closed(site, 15).trees) == "AABAAAABAAAABAA"
}

test "existing trees get a donor in a free spot, and none is moved for it" {
  var site = block([6], 4, [variety("A", 0, [1]), variety("B", 0, [0])])
  for at in [0, 1, 2, 3, 5] { site.spots[at].existing = 0 }
  layout = closed(site, 0)
  expect picture(site, layout.trees) == "AAAABA"
  expect layout.score().gaps == 2
}

test "a donor that gets pollen back is preferred to one that never would" {
  site = block([5], 4, [variety("A", 5, [2]), variety("B", 0, [0]), variety("C", 0, [0])])
  expect picture(site, closed(site, 5).trees) == "AACAA"
}

test "a triploid's donor gets a donor of its own" {
  site = block([3], 4, [variety("Bramley", 1, []), variety("B", 0, [0, 2]), variety("C", 0, [1])])
  layout = closed(site, 1)
  expect layout.counts == [1, 1, 1]
  expect layout.score().gaps == 0
}

import ./orchard { Orchard }
import ./samples { block, give, picture, variety }

fn filled(site: Orchard) -> Text {
  var layout = Draft(site)
  fill(edit layout)
  picture(site, layout.trees)
}

test "given rows are filled around their existing trees, and no other row is" {
  var site = give(block([3, 3, 3], 4, [variety("A", 9, []), variety("B", 9, [])]), "B.B")
  site.spots[1].existing = 0
  expect filled(site) == "BAB ... BBB"
}

test "given rows are filled no further than the wanted count, which includes existing trees" {
  var site = give(block([3, 3, 3], 4, [variety("A", 5, [])]), "A.A")
  site.spots[4].existing = 0
  expect filled(site) == "AAA .A. A.."
}

fn after_giving_way(site: Orchard, marks: Str) -> Text {
  var layout = samples.drawn(site, marks)
  give_way(edit layout)
  picture(site, layout.trees)
}

// A's own row is out of reach of the last row, where B needs its pollen.
fn two_fields(wanted: Int) -> Orchard {
  varieties = [variety("A", wanted, [1], is_pollen_only: true), variety("B", 2, [])]
  give(block([3, 1, 3], 2, varieties), "A..")
}

test "a given row gives way at its end, if the wanted count doesn't stretch to a pollen tree" {
  expect after_giving_way(two_fields(3), "AAA . BAB") == "AA. . BAB"
  expect after_giving_way(two_fields(4), "AAA . BAB") == "AAA . BAB"
}

test "a given row never gives way to a tree that nothing needs" {
  expect after_giving_way(two_fields(4), each("AAA A BAB", "AA. A BAB")) == "AAA . BAB"
}

test "a given row gives up a tree that has no pollen before one that has" {
  var site = give(block([4, 1, 2], 2, [variety("A", 3, [1]), variety("B", 2, [0])]), "A..")
  site.spots[2].existing = 1
  expect after_giving_way(site, "AA.A . AB") == ".ABA . AB"
}

test "spots that could never have pollen are filled last" {
  site = block([2, 2, 2], 4, [variety("A", 3, []), variety("B", 0, [0])])
  expect filled(give(site, "AA.")) == "A. AA .."
}

test "trees move along their given row to where the pollen is, and then to a backup" {
  crab = variety("Crab", 0, [0], is_pollen_only: true)
  site = samples.insured(give(block([5, 5], 5, [variety("A", 2, []), crab]), "A."), :tree)
  var layout = samples.drawn(site, "AA... ...BB")
  move_to_pollen(edit layout)
  expect picture(site, layout.trees) == "...AA ...BB"
}

import ./orchard { Orchard }
import ./samples { block, crab, give, picture, variety }

fn filled(site: Orchard) -> Text {
  var layout = Draft(site)
  fill(edit layout)
  picture(site, layout.trees)
}

test "given rows are filled around their existing trees, and no other row is" {
  var site = give(block([3, 3, 3], 4, [variety("A", 9, []), variety("B", 9, [])]), "B.B")
  site.spots[1].existing = 0
  expect filled(site) == "BAB ... BBB"
}

test "given rows are filled no further than the wanted count, which includes existing trees" {
  var site = give(block([3, 3, 3], 4, [variety("A", 5, [])]), "A.A")
  site.spots[4].existing = 0
  expect filled(site) == "AAA .A. A.."
}

test "spots that could never have pollen are filled last" {
  site = block([2, 2, 2], 4, [variety("A", 3, []), variety("B", 0, [0])])
  expect filled(give(site, "AA.")) == "A. AA .."
}

test "trees move along their given row to where the pollen is, and then to a backup" {
  site = samples.with_backup(give(block([5, 5], 5, [variety("A", 2, []), crab([0])]), "A."), :tree)
  var layout = samples.drawn(site, "AA... ...BB")
  move_to_pollen(edit layout)
  expect picture(site, layout.trees) == "...AA ...BB"
}

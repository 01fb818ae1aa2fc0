import ./orchard { Orchard }
import ./samples { block, give, picture, variety }

fn filled(site: Orchard) -> Text {
  var layout = Draft(site)
  fill(edit layout)
  picture(site, layout.trees)
}

test "given rows are filled around their existing trees, and no other row is" {
  var site = give(block([3, 3, 3], 4, [variety("A", 9, []), variety("B", 9, [])]), "B.B")
  site.spots[1].existing = 0
  expect filled(site) == "BAB ... BBB"
}

test "given rows are filled no further than the wanted count, which includes existing trees" {
  var site = give(block([3, 3, 3], 4, [variety("A", 5, [])]), "A.A")
  site.spots[4].existing = 0
  expect filled(site) == "AAA .A. A.."
}

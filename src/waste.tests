import ./samples { block, drawn, picture, variety }

fn trimmed(site: Orchard, marks: Str) -> Text {
  made = trim(Plan(site, drawn(site, marks).trees))
  picture(site, made.cells.map(cell => cell.variety()))
}

test "of two extra trees that do the same job, one stays" {
  site = block([4], 6, [variety("A", 2, []), variety("B", 0, [0])])
  expect trimmed(site, "BAAB") == ".AAB"
}

test "a wanted tree stays, though nothing needs it" {
  expect trimmed(block([3], 6, [variety("A", 2, [])]), "AAA") == ".AA"
}

test "existing trees count toward the wanted ones, and stay even if there are too many" {
  var site = block([3], 6, [variety("A", 1, [])])
  for at in [1, 2] { site.spots[at].existing = 0 }
  expect trimmed(site, "A..") == ".AA"
}

test "a donor goes when the only tree that needed it has gone" {
  site = block([2], 6, [variety("A", 0, [1]), variety("B", 0, [])])
  expect trimmed(site, "AB") == ".."
}

test "no tree is bought to pollinate one that needs no pollen" {
  site = block([2], 6, [variety("A", 0, [1]), variety("Crab", 1, [], is_pollen_only: true)])
  expect trimmed(site, "AB") == ".B"
}

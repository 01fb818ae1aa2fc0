import ./samples { block, crab, drawn, picture, variety }

fn trimmed(site: Orchard, marks: Str) -> Text {
  made = trim(Plan(site, drawn(site, marks).trees))
  picture(site, samples.trees_of(made))
}

test "of two extra trees that do the same job, one stays" {
  site = block([4], 6, [variety("A", 2, []), variety("B", 0, [0])])
  expect trimmed(site, "BAAB") == ".AAB"
}

test "a wanted tree stays, though nothing needs it" {
  expect trimmed(block([3], 6, [variety("A", 2, [])]), "AAA") == ".AA"
}

test "existing trees count toward the wanted ones, and stay even if there are too many" {
  var site = block([3], 6, [variety("A", 1, [])])
  for at in [1, 2] { site.spots[at].existing = 0 }
  expect trimmed(site, "A..") == ".AA"
}

test "a donor goes when the only tree that needed it has gone" {
  site = block([2], 6, [variety("A", 0, [1]), variety("B", 0, [])])
  expect trimmed(site, "AB") == ".."
}

test "no tree is bought to pollinate one that needs no pollen" {
  site = block([2], 6, [variety("A", 0, [1]), crab([], wanted: 1)])
  expect trimmed(site, "AB") == ".B"
}

test "an extra tree stays if a tree would be at risk without it" {
  site = block([5], 8, [variety("A", 1, []), variety("B", 0, [0]), variety("C", 0, [0])])
  expect trimmed(samples.with_backup(site, :tree), "CBBBA") == "..BBA"
  expect trimmed(samples.with_backup(site, :variety), "CBBBA") == "C..BA"
}

test "an extra tree goes if the trees that it pollinates are at risk even with it" {
  site = block([3], 8, [variety("A", 1, []), variety("B", 0, [0])])
  expect trimmed(samples.with_backup(site, :variety), "BBA") == ".BA"
}

test "a given row keeps what its variety lacked, and any more only while they're needed" {
  varieties = [variety("A", 2, [1], is_pollen_only: true), variety("B", 2, [])]
  site = samples.give(block([3, 1, 3], 2, varieties), "A..")
  expect trimmed(site, each("AAA A BAB", ".AA . BAB")) == ".AA . BAB"
}

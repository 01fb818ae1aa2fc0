import ./orchard { Backup, Orchard }
import ./samples { block, crab, drawn, picture, variety }

fn settled(site: Orchard, marks: Str) -> Text {
  var layout = drawn(site, marks)
  settle(edit layout)
  picture(site, layout.trees)
}

test "a displaced tree takes the place of a spare one at the end of a row" {
  site = block([5, 5], 20, [variety("A", 5, [1]), variety("B", 5, [0])])
  expect settled(site, "BBBBB AAABB") == "BBBBB AAAAA"
}

test "a displaced tree goes in an empty spot that has pollen" {
  site = block([7], 6, [variety("A", 5, [1]), variety("B", 0, [0])])
  expect settled(site, "AABAA..") == "AABAAA."
}

test "an unwanted tree stays only while it's needed" {
  site = block([6], 6, [variety("A", 4, [1]), variety("B", 0, [0])])
  expect settled(site, "BAABAA") == ".AABAA"
}

test "unwanted trees that only pollinate each other are both taken out" {
  site = block([3], 2, [variety("A", 0, [1]), variety("B", 0, [0])])
  expect settled(site, "AB.") == "..."
}

test "a ring of unwanted trees, each pollinating the next, is taken out whole" {
  // The corners that are opposite are out of each other's reach.
  site = block([2, 2], 4, [
    variety("A", 0, [1]),
    variety("B", 0, [2]),
    variety("C", 0, [3]),
    variety("D", 0, [0]),
  ])
  expect settled(site, "AB DC") == ".. .."
}

test "a tree that no pollen reaches is moved to where some does" {
  site = block([5], 2, [variety("A", 2, [1]), variety("B", 1, [0])])
  expect settled(site, ".BA.A") == "ABA.."
}

test "missing trees continue their own run" {
  site = block([2, 4], 2, [variety("A", 3, [1]), variety("B", 0, [0])])
  var layout = drawn(site, ".. A...")
  plant_missing(edit layout)
  expect picture(site, layout.trees) == ".. AAA."
}

test "trees move next to an existing donor, to save buying another" {
  var site = block([8], 4, [variety("A", 2, []), crab([0], wanted: 1)])
  site.spots[7].existing = 1
  var layout = drawn(site, "AAB.....")
  regroup(edit layout, 1_000_000)
  expect picture(site, layout.trees) == ".....AAB"
}

test "when room is shared out, a spot that one variety can't use goes to another" {
  var site = block([3], 2, [variety("A", 10, []), variety("B", 10, [1]), crab([0])])
  site.spots[1].existing = 2
  expect settled(site, "A.B") == "ACA"
}

test "a full row isn't broken into scraps to save a pollen tree" {
  site = block([10, 10, 10], 5, [variety("A", 8, []), crab([0])])
  var layout = drawn(site, ".......... AABAAAABAA ..........")
  regroup(edit layout, 1_000_000)
  expect picture(site, layout.trees) == ".......... AABAAAABAA .........."
}

test "a backup doesn't give way to the wanted tree that it displaced" {
  site = block([4], 6, [variety("A", 3, []), crab([0])])
  expect settled(site, "BAAB") == "AAAB"
  expect settled(samples.with_backup(site, :tree), "BAAB") == "BAAB"
}

test "a missing tree is planted though it's at risk, in an empty spot or a spare tree's" {
  expect settled(
    samples.with_backup(block([3], 4, [variety("A", 2, []), crab([0], wanted: 1)]), :tree),
    "BA.",
  ) == "BAA"

  // There's room for half of each.
  crowded = block([4], 6, [variety("A", 4, []), crab([0], wanted: 4)])
  expect settled(samples.with_backup(crowded, :variety), "BBBA") == "BBAA"
}

test "unwanted trees that only back each other up are both taken out" {
  site = block([3], 4, [variety("A", 0, [1]), variety("B", 0, [0]), crab([0, 1], wanted: 1)])
  expect settled(samples.with_backup(site, each(Backup.tree, Backup.variety)), "ABC") == "..C"
}

import ./orchard { Orchard }
import ./samples { block, crab, drawn, picture, variety, with_backup }

fn backed_up(site: Orchard, marks: Str) -> Text {
  var layout = drawn(site, marks), rng = random.new(1)
  back_up_all(edit layout, 1_000_000, edit rng)
  picture(site, layout.trees)
}

test "a backup takes an empty spot if it can, and else a wanted tree's" {
  varieties = [variety("A", 2, []), crab([0])]
  expect backed_up(with_backup(block([4], 6, varieties), :tree), "BAA.") == "BAAB"
  expect backed_up(with_backup(block([3], 2, varieties), :tree), "BAA") == "BAB"
}

test "under variety, the backup is of another variety, or there's none" {
  expect backed_up(
    with_backup(block([4], 6, [variety("A", 2, []), crab([0]), crab([0])]), :variety),
    "BAA.",
  ) == "BAAC"
  expect backed_up(with_backup(block([4], 6, [variety("A", 2, []), crab([0])]), :variety), "BAA.")
    == "BAA."
}

test "a backup that would be at risk itself has to help more than one tree" {
  site =
    with_backup(block([4], 6, [variety("A", 2, [2]), crab([0]), variety("C", 0, [0])]), :variety)
  expect backed_up(site, "BA..") == "BA.."
  expect backed_up(site, "BAA.") == "BAAC"
}

test "a backup gets a donor and a backup of its own" {
  varieties = [variety("A", 1, []), crab([0]), variety("C", 0, [0]), crab([2]), crab([2])]
  marks = backed_up(with_backup(block([9], 16, varieties), :variety), "BA.......")
  expect marks.replace(".", "").bytes.sorted() == "ABCDE".bytes
}

test "a backup takes the spot of a variety's last tree only if that can stand elsewhere" {
  varieties = [variety("A", 1, []), crab([0, 2]), variety("C", 1, [])]
  expect backed_up(with_backup(block([3], 4, varieties), :tree), "BAC") == "BAC"

  roomier = block([3, 1], 2, [variety("A", 1, []), crab([0]), crab([], wanted: 1)])
  expect backed_up(with_backup(roomier, :tree), "BAC .") == "BAB C"
}

test "work that's spent in vain on one field doesn't cost another its backup" {
  varieties = [variety("A", 2, []), crab([0]), crab([3]), variety("D", 1, [])]
  var site = block([4, 3], 2, varieties)
  site.varieties[0].backup = :tree

  // The first row's only spot for a backup has the donor of D.
  var layout = drawn(site, "BACD BA."), rng = random.new(1)
  back_up_all(edit layout, 0, edit rng)
  expect picture(site, layout.trees) == "BACD BAB"
}

import ./orchard { Orchard }
import ./samples { block, crab, picture, variety }

fn assigned(site: Orchard) -> Draft {
  var layout = Draft(site), rng = random.new(1)
  assign(edit layout, 2, 1_000_000, edit rng)
  layout
}

test "two varieties alternate" {
  site = block([3, 3, 3, 3], 4, [variety("A", 6, [1]), variety("B", 6, [0])])
  expect picture(site, assigned(site).trees) == "AAA BBB AAA BBB"
}

test "rows are rearranged until each is beside its donor" {
  site = block([2, 2, 2, 2], 4, [
    variety("A", 2, [2]),
    variety("B", 2, [3]),
    variety("C", 2, [0]),
    variety("D", 2, [1]),
  ])
  score = assigned(site).score()
  expect (score.gaps, score.mixed_rows) == (0, 0)
}

test "rows of different lengths are matched to the counts" {
  site = block([5, 3, 4, 2], 20, [variety("A", 6, [1]), variety("B", 8, [0])])
  expect picture(site, assigned(site).trees) == "BBBBB BBB AAAA AA"
}

test "a row that has been started is continued, and spare rows stay empty" {
  var site = block([3, 3, 3], 4, [variety("A", 3, [1]), variety("B", 3, [0])])
  site.spots[1].existing = 1
  expect picture(site, assigned(site).trees) == "BBB AAA ..."
}

test "every variety gets exactly its target" (seed: u32) {
  layout = assigned(samples.awkward(seed))
  expect layout.counts == layout.targets.map(target => target.total())
}

test "rows stay together when scattering them gains nothing, so that they can share pollen trees" {
  site = block([2, 2, 2, 2, 2, 2], 4, [variety("A", 6, [1]), variety("B", 0, [0])])
  expect picture(site, assigned(site).trees) == "AA AA AA .. .. .."
}

test "rows are rearranged until each that needs a backup is between its donors" {
  site = samples.with_backup(
    block([2, 2, 2], 4, [variety("A", 2, []), crab([0], wanted: 2), crab([0], wanted: 2)]),
    :variety,
  )
  expect picture(site, assigned(site).trees)[3..5] == "AA"
}

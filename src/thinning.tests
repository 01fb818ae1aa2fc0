import ./orchard { Orchard }
import ./samples { block, crab, drawn, picture, variety }

fn thinned(site: Orchard, marks: Str) -> Text {
  var layout = drawn(site, marks), rng = random.new(1)
  thin(edit layout, 10_000_000, edit rng)
  picture(site, layout.trees)
}

test "three pollen trees become two, though none could simply be taken out" {
  site = block([10], 4, [variety("A", 10, [1]), variety("B", 0, [0])])
  expect thinned(site, "BAAABAAAAB") == "AABAAAABAA"
}

test "whole rows are left alone" {
  site = block([3, 3], 20, [variety("A", 3, [1]), variety("B", 3, [0])])
  expect thinned(site, "AAA BBB") == "AAA BBB"
}

test "a pollen tree that's a backup isn't thinned out" {
  site = block([4], 6, [variety("A", 4, []), crab([0])])
  expect thinned(site, "BAAB").count("B") == 1
  expect thinned(samples.with_backup(site, :tree), "BAAB").count("B") == 2
}

test "backups are moved into place, so that six pollen trees become four" {
  site = block([10], 4, [variety("A", 10, []), crab([0])])
  expect thinned(samples.with_backup(site, :tree), "BBABBAABAB").count("B") == 4
}

import ./orchard { Orchard }
import ./samples { block, crab, drawn, picture, variety }

fn rescued(site: Orchard, marks: Str) -> Text {
  var layout = drawn(site, marks), rng = random.new(1)
  small_varieties(edit layout, 1_000_000, edit rng)
  picture(site, layout.trees)
}

test "a small variety takes a run of spots at the end of a row that's already mixed" {
  site = block([5, 5], 20, [variety("A", 8, []), variety("B", 2, []), crab([0, 1])])
  expect rescued(site, "AAAAA AAAAC") == "AAAAA BBAAC"
}

test "a small variety gets a donor of its own, if those that are there don't suit it" {
  site = block([10], 20, [variety("A", 8, []), variety("B", 2, []), crab([0]), crab([1])])
  expect rescued(site, "AAAAAAAAAC").bytes.sorted() == "AAAAAABBCD".bytes
}

test "a variety isn't brought back at the cost of cover, or of another's last tree" {
  expect rescued(block([2], 4, [variety("A", 1, []), variety("B", 1, []), crab([0, 1])]), "AC")
    == "AC"
}

import ./draft { Draft }
import ./orchard { Backup, Variety }
import ./samples { block, crab, variety }

fn needs_of(varieties: [Variety]) -> List<Need> { Draft(block([20], 4, varieties)).needs }

test "a wanted variety's only donor is a last resort, even at the end of a chain" {
  expect needs_of([variety("A", 5, []), variety("B", 0, [0])]) == [:coverable, :last_resort]
  expect needs_of([variety("A", 5, []), variety("B", 0, [0]), variety("C", 0, [1])])
    == [:coverable, :coverable, :last_resort]
}

test "a donor isn't a last resort for a variety that nobody wants" {
  expect needs_of([variety("A", 0, []), variety("B", 0, [0])]) == [:coverable, :hopeless]
}

test "a donor isn't a last resort if there's another that can be covered, or needn't be" {
  other = each(variety("C", 0, [0, 2]), crab([0]))
  expect needs_of([variety("A", 5, []), variety("B", 0, [0]), other])[1] is :hopeless
}

fn is_beyond(backup: Backup, donors: [Variety]) -> Bool {
  site = samples.with_backup(block([20], 4, [variety("A", 5, [])] + donors), backup)
  layout = Draft(site)
  beyond_backup(site, layout.suits, layout.needs)[0]
}

test "a variety is beyond backup if too few of its donors can be covered" {
  barren = variety("B", 0, [0])
  expect is_beyond(:tree, [barren]) and not is_beyond(:tree, [crab([0])])
  expect is_beyond(:variety, [crab([0]), barren])
    and not is_beyond(:variety, [crab([0]), crab([0])])
  expect not is_beyond(:unneeded, [barren])
}

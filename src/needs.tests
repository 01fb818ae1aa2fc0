import ./draft { Draft }
import ./orchard { Variety }
import ./samples { block, variety }

fn needs_of(varieties: [Variety]) -> List<Need> { Draft(block([20], 4, varieties)).needs }

test "a wanted variety's only donor is a last resort, even at the end of a chain" {
  expect needs_of([variety("A", 5, []), variety("B", 0, [0])]) == [:coverable, :last_resort]
  expect needs_of([variety("A", 5, []), variety("B", 0, [0]), variety("C", 0, [1])])
    == [:coverable, :coverable, :last_resort]
}

test "a donor isn't a last resort for a variety that nobody wants" {
  expect needs_of([variety("A", 0, []), variety("B", 0, [0])]) == [:coverable, :hopeless]
}

test "a donor isn't a last resort if there's another that can be covered, or needn't be" {
  other = each(variety("C", 0, [0, 2]), variety("Crab", 0, [0], is_pollen_only: true))
  expect needs_of([variety("A", 5, []), variety("B", 0, [0]), other])[1] is :hopeless
}

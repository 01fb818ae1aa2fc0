import ./samples { block, variety }

test "a proposal can't replace or remove an existing tree, and those aren't ordered" {
  var site =
    block([5], 4, [variety("Cox", 2, [1]), variety("Gala", 2, [0]), variety("Fuji", 0, [])])
  site.spots[0].existing = 0
  site.spots[1].existing = 1
  made = Plan(site, [some(1), none, some(1), some(1), none])
  expect made.cells == [:existing(0), :existing(1), :new(1), :new(1), :empty]
  expect made.order == [0, 2, 0]
  expect made.standings.map(standing => standing is :uncovered)
    == [false, false, false, true, false]
}

test "a proposal can't put another variety in a given row, and an existing one stays" {
  var site = samples.give(block([4], 4, [variety("Cox", 2, [1]), variety("Gala", 2, [0])]), "A")
  site.spots[0].existing = 1
  made = Plan(site, [some(0), some(0), some(1), none])
  expect made.cells == [:existing(1), :new(0), :new(0), :empty]
  expect made.order == [2, 0]
}

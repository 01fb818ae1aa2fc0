import random
import ./orchard { Bloom }
import ./samples { block, variety }

test "a donor covers a tree within reach, and gets nothing back" {
  site = block([5], 4, [variety("Cox", 0, [1]), variety("Bramley", 0, [])])
  expect survey(site, [:existing(0), :empty, :new(1), :new(1), :empty]) == [
    :uncovered,
    :no_tree,
    :covered(Supply { donors: 1, nearest: 0, days: 11, reserve: :not_needed }),
    :uncovered,
    :no_tree,
  ]
}

test "an early donor and a late donor don't add up to one good one" {
  var site =
    block([3], 4, [variety("Early", 0, [2]), variety("Late", 0, [2]), variety("Gala", 0, [])])
  site.varieties[0].blooms[1] = Bloom { first: 20, last: 29 }
  site.varieties[1].blooms[0] = Bloom { first: 21, last: 25 }
  expect survey(site, [:new(0), :new(2), :new(1)])[1] == :uncovered
}

test "a tree isn't its own donor" {
  site = block([2], 4, [variety("Selfing", 0, [0])])
  expect survey(site, [:new(0), :empty])[0] == :uncovered
  expect survey(site, [:new(0), :new(0)])[0] is :covered(_)
}

test "the survey finds every donor that the model does" (seed: u32) {
  site = samples.awkward(seed)
  var rng = random.new(seed)
  cells = site.spots.map(_ => if rng.chance(0.3) {
    Cell.empty
  } else {
    :new(rng.below(site.varieties.size))
  })

  trees = cells.map(cell => cell.variety())
  uncovered = samples.model_uncovered(site, trees)
  for at, standing in survey(site, cells) {
    expect (standing is :uncovered) == uncovered.has(at)
    if standing is :covered(supply) {
      donors = samples.model_donors(site, trees, at)
      expect supply.donors == donors.size
      here = site.spots[at]
      shortest = orchard.squared_distance(here, site.spots[supply.nearest])
      expect donors.all(donor => orchard.squared_distance(here, site.spots[donor]) >= shortest)
    }
  }
}

test "two donors of one variety are a backup for a tree, but not for a variety" {
  varieties = [variety("Gala", 0, []), variety("Crab", 0, [0]), variety("Dolgo", 0, [0])]
  by_tree = samples.with_backup(block([3], 2, varieties), :tree)
  by_variety = samples.with_backup(by_tree, :variety)
  expect survey(by_tree, [:new(1), :new(0), :empty])[1].is_at_risk()
  expect survey(by_tree, [:new(1), :new(0), :existing(1)])[1].is_backed_up()
  expect survey(by_variety, [:new(1), :new(0), :existing(1)])[1].is_at_risk()
  expect survey(by_variety, [:new(1), :new(0), :existing(2)])[1].is_backed_up()
}

test "a tree is at risk just if one loss would uncover it, as the model finds" (seed: u32) {
  site = samples.awkward_with_backups(seed)
  var rng = random.new(seed)
  cells = site.spots.map(_ => if rng.chance(0.3) {
    Cell.empty
  } else {
    :new(rng.below(site.varieties.size))
  })

  trees = cells.map(cell => cell.variety())
  uncovered = samples.model_uncovered(site, trees)
  at_risk = samples.model_at_risk(site, trees)
  for at, standing in survey(site, cells) {
    needs_backup = trees[at] is some(id)
      and not site.varieties[id].is_pollen_only
      and site.varieties[id].backup is not :unneeded
    expect standing.is_at_risk() == at_risk.has(at)
    expect standing.is_backed_up()
      == (needs_backup and not at_risk.has(at) and not uncovered.has(at))
  }
}

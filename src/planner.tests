import random
import ./orchard { Backup, Variety }
import ./samples { block, crab, picture, trees_of, variety }

fn without(trees: [Size?], at: Size) -> List<Size?> {
  var left = copy trees
  left[at] = none
  left
}

// Says whether, by the model, some tree would be uncovered for the loss of this one.
fn is_missed_for_cover(site: Orchard, trees: [Size?], at: Size) -> Bool {
  uncovered = samples.model_uncovered(site, trees)
  samples.model_uncovered(site, without(trees, at)).any(spot => not uncovered.has(spot))
}

// Says whether, by the model, some tree would be uncovered or at risk for the loss of this one.
fn is_missed(site: Orchard, trees: [Size?], at: Size) -> Bool {
  if is_missed_for_cover(site, trees, at) { return true }
  at_risk = samples.model_at_risk(site, trees)
  samples.model_at_risk(site, without(trees, at)).any(spot => not at_risk.has(spot))
}

test "a scarce variety is spread out as pollen trees, so that none is extra" {
  made = lay_out(block([20], 4, [variety("A", 16, [1]), variety("B", 4, [0])]))
  expect picture(made.site, trees_of(made)) == "AABAAAABAAAABAAAABAA"
}

test "with room to spare, pollen trees don't cost any wanted ones" {
  made = lay_out(block([20], 4, [variety("A", 12, []), crab([0])]))
  expect made.order == [12, 3]
}

test "trees aren't ordered for spots that no pollen can reach" {
  expect lay_out(block([4], 1, [variety("A", 2, [1]), variety("B", 2, [0])])).order == [0, 0]
}

test "the model agrees on which trees are uncovered, and each extra tree is needed" (seed: u32) {
  site = samples.awkward(seed)

  // This leaves out `waste.trim`, which would hide a wasteful search.
  made = Plan(site, search.without_backups(site, 2).trees)
  trees = trees_of(made)
  uncovered = samples.model_uncovered(site, trees)
  for at, cell in made.cells {
    expect (made.standings[at] is :uncovered) == uncovered.has(at)
    :new(id) = cell else continue
    if trees.count(tree => tree == id) <= site.varieties[id].wanted { continue }
    expect is_missed_for_cover(site, trees, at)
  }
}

test "after all of its attempts, the search leaves nothing to trim" (seed: u32) {
  site = samples.awkward(seed)
  expect waste.find_wasted(Plan(site, search.without_backups(site, max_attempts).trees)) is none
}

// Three varieties that pollinate one another only in a ring, with no tree in reach of more than
// two.
fn cramped_ring(seed: Int) -> Orchard {
  var rng = random.new(seed)
  block(
    List.filled(rng.between(1, 3), rng.between(3, 10)),
    3,
    List.filled_by(3, id => variety("V{id}", rng.below(8), [(id + 1) % 3])),
  )
}

test "a new tree that something suits goes without pollen only if another depends on it" (
  seed: u32,
) {
  site = each(
    samples.awkward(seed),
    cramped_ring(seed),
    samples.awkward_with_given_rows(seed).without_backups(),
  )
  made = lay_out(site, attempts: 2)
  trees = trees_of(made)
  uncovered = samples.model_uncovered(site, trees)
  for at in uncovered {
    :new(id) = made.cells[at] else continue
    if site.spots[at].given is not none { continue }
    if every donor in 0..site.varieties.size { not site.suits(donor, id) } { continue }
    expect is_missed_for_cover(site, trees, at)
  }
}

test "the same orchard gets the same plan" {
  site = samples.awkward(7)
  expect lay_out(site).cells == lay_out(site).cells
}

test "a solid block keeps most of its rows whole" {
  made = lay_out(block(List.filled(15, 30), 10, [variety("A", 450, []), crab([0])]), attempts: 2)
  pictures = picture(made.site, trees_of(made)).split(' ').list()
  expect samples.model_uncovered(made.site, trees_of(made)).is_empty()

  // A crab reaches 5 rows. In the outer two it reaches 7 spots, so 3 rows of 5 would do.
  expect pictures.count(row => row.contains("B")) <= 4
  expect made.order[1] <= 16
}

fn expect_no_usable_spot(site: Orchard) {
  made = lay_out(site, attempts: 2)
  trees = trees_of(made)
  for id, wanted in site.varieties {
    if trees.count(tree => tree == id) >= wanted.wanted { continue }
    for at, tree in trees {
      if tree is not none or (site.spots[at].given else id) != id { continue }
      var fuller = copy trees
      fuller[at] = id
      expect samples.model_uncovered(site, fuller).has(at)
    }
  }
}

test "a spot is left empty only if no missing tree would have pollen there" (seed: u32) {
  expect_no_usable_spot(samples.awkward(seed))
}

test "a donor that can't be covered itself is still planted, if existing trees depend on it" {
  var site = block([3], 2, [variety("A", 2, []), variety("B", 0, [0, 2]), variety("C", 0, [1])])
  for at in [0, 2] { site.spots[at].existing = 0 }
  made = lay_out(site)
  expect picture(site, trees_of(made)) == "ABA"
  expect made.standings[1] is :uncovered
}

test "wanted trees are planted, though their only donor gets no pollen itself" {
  made = lay_out(block([30], 10, [variety("Bramley", 20, []), variety("Cox", 0, [0])]))
  expect made.order == [20, 2]
}

test "empty rows are used, though each needs more of a donor that gets no pollen itself" {
  varieties: List<Variety> = [variety("Bramley", 135, []), variety("Cox", 0, [0])]
  expect lay_out(block(List.filled(6, 25), 10, varieties)).order[0] == 135
}

// A block with any table at all, in which the wanted trees take up to half of the spots.
fn roomy(seed: Int) -> Orchard {
  var rng = random.new(seed)
  kinds = rng.between(2, 5)
  sizes = List.filled(rng.between(1, 4), rng.between(20, 30))
  varieties = List.filled_by(kinds, id => {
    receivers =
      List.filled_by(kinds, other => Size(other)).filter(other => other != id and rng.chance(0.4))
    wanted = if rng.chance(0.5) { 0 } else { sizes.sum() / (2 * kinds) }
    variety("V{id}", wanted, receivers, is_pollen_only: rng.chance(0.1))
  })

  block(sizes, 12, varieties)
}

// Says whether a tree can have a donor, and that one a donor too, and so on for this many steps.
fn has_donors_behind(site: Orchard, id: Size, steps: Int) -> Bool {
  if steps == 0 or site.varieties[id].is_pollen_only { return true }
  any donor in 0..site.varieties.size {
    site.suits(donor, id) and has_donors_behind(site, donor, steps - 1)
  }
}

test "with plenty of room every wanted tree is planted, and all are covered if the table allows" (
  seed: u32,
) {
  site = roomy(seed)
  trees = trees_of(lay_out(site, attempts: 4))
  var can_cover_all = true
  for id, kind in site.varieties {
    expect trees.count(tree => tree == id) >= kind.wanted
    if kind.wanted > 0 and not has_donors_behind(site, id, site.varieties.size) {
      can_cover_all = false
    }
  }

  expect samples.model_uncovered(site, trees).is_empty() == can_cover_all
}

test "backups cost no cover, and by the model, each extra tree gives cover or backup" (seed: u32) {
  site = samples.awkward_with_backups(seed)
  plain = lay_out(samples.with_backup(site, :unneeded), attempts: 2)

  // This leaves out `waste.trim`, which would hide a wasteful search.
  trees = search.with_backups(site, plain, 2).trees
  uncovered = samples.model_uncovered(site, trees)
  expect uncovered.size <= samples.model_uncovered(site, trees_of(plain)).size
  for at, tree in trees {
    id = tree else continue
    if site.spots[at].existing is not none { continue }
    if trees.count(other => other == id) <= site.varieties[id].wanted { continue }
    expect is_missed(site, trees, at)
  }
}

test "no spot is left empty because a missing tree would be at risk there" (seed: u32) {
  var site = samples.awkward_with_backups(seed)

  // With a short reach, spots are left empty much more often.
  site.reach = each(site.reach, 200)
  expect_no_usable_spot(site)
}

test "with plenty of room every wanted tree is planted, however many are at risk" (seed: u32) {
  site = samples.with_backup(roomy(seed), each(Backup.tree, Backup.variety))
  trees = trees_of(lay_out(site, attempts: 2))
  for id, kind in site.varieties { expect trees.count(tree => tree == id) >= kind.wanted }
}

test "under variety, nothing more is ordered for trees that only one variety suits" {
  donor = each(crab([0]), variety("B", 0, [0]))
  site = block([20, 20], 6, [variety("A", each(25, 40), [1]), donor])
  expect lay_out(samples.with_backup(site, :variety)).order == lay_out(site).order
}

test "no second donor is ordered if it would get no pollen itself" {
  site = block([30], 10, [variety("Bramley", 20, []), variety("Cox", 0, [0])])
  expect lay_out(samples.with_backup(site, :tree)).order == [20, 2]
}

test "wanted trees aren't dropped to make the number at risk look smaller" {
  var site = block([], 4, [variety("A", 20, []), variety("B", 0, [0, 1])])
  site.add_row("1", -400, 114, 300, 13)
  site.add_row("2", 800, -251, 300, 40)
  site.add_row("3", 1200, 263, 150, 39)
  expect lay_out(samples.with_backup(site, :tree), attempts: 2).order[0]
    >= lay_out(site, attempts: 2).order[0]
}

test "trees that backups displaced are planted again, though they and their donors are at risk" {
  var site = block([], 4, [variety("A", 60, [0, 1]), variety("B", 60, [])])
  site.add_row("1", -800, 15, 300, 21)
  site.add_row("2", 0, -138, 150, 35)
  site.add_row("3", 400, -262, 300, 33)
  expect not lay_out(samples.with_backup(site, :tree), attempts: 2).cells.has(:empty)
}

test "a plan that has every backup that it can have is left as it is" {
  site = block([7, 7, 7, 7], 9, [variety("A", 17, [1]), variety("B", 9, [0])])
  expect lay_out(samples.with_backup(site, each(Backup.tree, Backup.variety))).cells
    == lay_out(site).cells
}

fn planned(site: Orchard) -> Text { picture(site, trees_of(lay_out(site))) }

test "the other rows share what the given rows leave lacking" {
  site = block([4, 2, 4], 10, [variety("A", 8, [1]), variety("B", 8, [0])])
  expect lay_out(samples.give(site, "A..")).order == [6, 4]
}

test "a given row takes no pollen tree, though its own trees go uncovered" {
  site = block([3, 3, 3], 4, [variety("A", 9, []), crab([0])])
  expect planned(samples.give(site, "AAA")) == "AAA AAA AAA"
  expect planned(samples.give(site, "AA.")) == "AAA AAA BBB"
}

test "a given row that no pollen can reach is filled, though other rows have room" {
  site = block([2, 2, 2, 2], 2, [variety("A", 2, [1]), variety("B", 0, [0])])
  expect planned(samples.give(site, "A...")) == "AA .. .. .."
}

test "the other rows are placed to give a given row its pollen, and to have some from it" {
  site = block([3, 3, 3, 3], 4, [variety("A", 3, [1]), variety("B", 3, [0])])
  expect planned(samples.give(site, "...A")) == "... ... BBB AAA"
}

test "another donor is preferred to an extra tree outside its variety's given rows" {
  var site =
    block([], 2, [variety("A", 3, [1], is_pollen_only: true), variety("B", 8, []), crab([1])])
  site.add_row("1", 0, 0, 200, 3, given: 0)
  site.add_row("2", 9000, 0, 200, each(8, 12))
  made = lay_out(site)
  expect picture(site, trees_of(made)).starts_with("AAA ")
  expect made.order[0] == 3 and made.uncovered_count() == 0
}

test "pollen trees stand in the row that's given to them, and only as many as are needed" {
  site = block([5, 5, 5], 6, [variety("A", 5, []), crab([0])])
  expect planned(samples.give(site, ".AB")) == "..... AAAAA ..B.."
}

// This leaves out `Plan` and `waste.trim`, which would hide a search that broke the rules.
fn searched(site: Orchard) -> List<Size?> {
  if not site.needs_backup() { return search.without_backups(site, 2).trees }
  search.with_backups(site, plain_plan(site.without_backups(), 2), 2).trees
}

test "given rows get all that their variety lacks, and each tree beyond that is needed" (
  seed: u32,
) {
  site = samples.awkward_with_given_rows(seed)
  trees = searched(site)
  free = List.filled_by(trees.size, at => Size(at)).filter(at => site.spots[at].existing is none)
  for id, kind in site.varieties {
    lacked = max(kind.wanted - site.spots.count(spot => spot.existing == id), 0)
    in_rows = free.filter(at => site.spots[at].given == id)
    held = in_rows.count(at => trees[at] == id)
    expect in_rows.all(at => trees[at] == id or trees[at] is none)
    expect held >= min(lacked, in_rows.size)

    if trees.count(tree => tree == id) <= kind.wanted { continue }
    for at in free {
      if trees[at] == id and (site.spots[at].given is none or held > lacked) {
        expect is_missed(site, trees, at)
      }
    }
  }
}

test "with given rows too, no spot is left empty where a missing tree would have pollen" (
  seed: u32,
) {
  var site = samples.awkward_with_given_rows(seed)
  site.reach = each(site.reach, 200)
  expect_no_usable_spot(site)
}

// A full block of two wanted varieties that both need a backup. The first can have one. The second
// can't, as only one variety suits it, or as a second donor would get no pollen itself.
fn full_with_one_variety_at_risk(seed: Int) -> Orchard {
  var rng = random.new(seed)
  sizes = List.filled(rng.between(3, 5), rng.between(10, 16))
  exposed = rng.between(sizes.sum() / 8, sizes.sum() / 2)
  varieties: List<Variety> = [
    variety("A", sizes.sum() - exposed, []),
    variety("B", exposed, []),
    crab([0, 1]),
    crab([0]),
    variety("Barren", 0, if rng.chance(0.5) { [1] } else { [] }),
  ]
  samples.with_backup(block(sizes, rng.between(8, 12), varieties), :variety)
}

// In any one block, chance decides whose trees give way, so this adds up several.
test "a variety that's at risk gives way no more than it does when it asks for no backup" {
  set_time_limit(120s)
  var lost_at_risk = 0, lost_otherwise = 0
  for seed in 0..20 {
    var site = full_with_one_variety_at_risk(seed)
    lost_at_risk += site.varieties[1].wanted - lay_out(site, attempts: 2).order[1]
    site.varieties[1].backup = :unneeded
    lost_otherwise += site.varieties[1].wanted - lay_out(site, attempts: 2).order[1]
  }

  expect lost_at_risk <= lost_otherwise + lost_otherwise / 5
}

test "a far row that's given to Gala gets its 6, though the Honeycrisp need more than 6" {
  var site = block([], 15, [variety("Honeycrisp", 300, [1]), variety("Gala", 6, [0])])
  for row in 0..10 { site.add_row("{row + 1}", row * 500, 0, 300, 30) }
  site.add_row("Shop", 14_500, 0, 300, 6, given: 1)
  made = lay_out(site, attempts: 2)
  expect picture(site, trees_of(made)).ends_with(" BBBBBB")
  expect made.uncovered_count() == 6 and made.order[1] > 6
}

test "three crabs displace three of 78 Gala, and neither of 2 Cox" {
  var site = block([], 15, [variety("Gala", 78, []), variety("Cox", 2, []), crab([0, 1])])
  for row in 0..4 { site.add_row("{row + 1}", row * 500, 0, 300, 20) }
  expect lay_out(site).order == [75, 2, 3]
}

// A block that's full or overfull, with one large variety and some small ones. Each has a crab that
// suits it, which may not be the one that suits the others.
fn full_with_small_varieties(seed: Int) -> Orchard {
  var rng = random.new(seed)
  sizes = List.filled(rng.between(3, 5), rng.between(15, 20))
  var grown = List.filled_by(rng.between(1, 3), id => variety("V{id}", rng.between(1, 6), []))
  wanted = sizes.sum() - grown.sum(small => Int(small.wanted)) + max(rng.between(-40, 40), 0)
  grown.insert(rng.below(grown.size + 1), variety("Large", wanted, []))

  var crabs = List.filled(2, crab([]))
  for id in 0..grown.size {
    first = rng.below(2)
    crabs[first].pollinates.push(id)
    if rng.chance(0.5) { crabs[1 - first].pollinates.push(id) }
  }

  samples.with_backup(block(sizes, rng.between(6, 12), grown + crabs), Backup.all[rng.below(3)])
}

test "in a full block, each small variety keeps a tree, and four fifths of its share" (seed: u32) {
  site = full_with_small_varieties(seed)
  order = lay_out(site, attempts: 2).order
  all_wanted = site.varieties.sum(kind => Int(kind.wanted))
  for id, kind in site.varieties {
    if kind.wanted == 0 or kind.name == "Large" { continue }
    share = kind.wanted * site.spots.size / all_wanted
    expect order[id] >= 1 and 5 * order[id] >= 4 * share
  }
}

// The varieties of two fields that share none. Gala and Cox get no pollen themselves.
fn two_fields(gala: Int, spartan: Int, cox: Int, bramley: Int, metres_of_reach: Int) -> Orchard {
  varieties = [
    variety("Gala", gala, [1, 2]),
    variety("Spartan", spartan, []),
    variety("Cox", cox, [1]),
    variety("Bramley", bramley, []),
    crab([3]),
  ]
  samples.with_backup(block([], metres_of_reach, varieties), :tree)
}

test "a Bramley gets its second crab, though another field gains nothing from backups" {
  var site = two_fields(gala: 0, spartan: 2, cox: 0, bramley: 1, metres_of_reach: 15)
  site.add_row("1", 0, 0, 300, 1)
  site.add_row("2", 500, 0, 300, 1, given: 1)
  site.add_row("3", 17_500, 0, 300, 2)
  site.add_row("4", 18_000, 0, 300, 1, given: 4)
  site.spots[2].existing = 3
  site.spots[3].existing = 4
  made = lay_out(site)
  expect made.cells[4] == :new(4) and made.standings[2].is_backed_up()
}

test "16 Bramleys get their second crab, though another field's given rows lack pollen" {
  var site = two_fields(gala: 6, spartan: 7, cox: 6, bramley: 16, metres_of_reach: 10)
  site.add_row("1", 0, 0, 200, 1, given: 0)
  site.add_row("2", 1000, 0, 200, 3, given: 0)
  site.add_row("3", 2000, 0, 200, 5)
  site.add_row("4", 3000, 0, 200, 3)
  site.add_row("5", 3500, 0, 200, 5)
  site.add_row("6", 4500, 0, 200, 5, given: 2)
  site.add_row("7", 20_000, 0, 200, 8)
  site.add_row("8", 20_400, 0, 200, 8, given: 4)
  site.add_row("9", 20_800, 0, 200, 8)
  for edit spot in site.spots {
    if spot.row is 6 | 8 { spot.existing = 3 }
  }

  made = lay_out(site)
  expect made.order[4] == 2
  for at, spot in site.spots {
    if spot.existing == 3 { expect made.standings[at].is_backed_up() }
  }
}

// A few short rows, far enough apart to make pollen scarce, with a sparse table.
fn scanty(seed: Int) -> Orchard {
  var rng = random.new(seed)
  kinds = rng.between(2, 4)
  varieties = List.filled_by(kinds, id => {
    receivers = List.filled_by(kinds, other => Size(other)).filter(_ => rng.chance(0.35))
    variety("V{id}", max(rng.between(-3, 6), 0), receivers)
  })

  var site = block([], rng.between(2, 8), varieties)
  for row in 0..rng.between(2, 4) {
    given = if rng.chance(0.3) { some(Size(rng.below(kinds))) } else { none }
    site.add_row("{row + 1}", row * 400, 0, 200, rng.between(1, 4), given)
  }

  samples.with_backup(site, if rng.chance(0.5) { :tree } else { :variety })
}

// Adds a far field with varieties of its own. Its last two spots hold existing Bramleys, which have
// one crab. The only spot for another is given to crabs, or else a wanted Malus is in the way.
fn with_a_far_field(take site: Orchard, is_given: Bool) -> Orchard {
  bramley = site.varieties.size
  (donor, malus) = (bramley + 1, bramley + 2)
  site.varieties += [
    Variety { ..variety("Bramley", 2, []), backup: :tree },
    crab([bramley]),
    variety("Malus", if is_given { 5 } else { 6 }, [], is_pollen_only: true),
  ]
  site.add_row("Spare", 50_000, 0, 50, 1, if is_given { some(donor) } else { none })
  first = site.spots.size
  site.add_row("Old", 50_050, -50, 10, 8)
  for step, id in [malus, malus, malus, malus, malus, donor, bramley, bramley] {
    site.spots[first + step].existing = id
  }

  site
}

test "a field gets its backups, whatever the rest of the orchard is like" {
  set_time_limit(120s)
  for seed in 0..200 {
    other = if seed % 6 == 0 { samples.awkward_with_given_rows(seed) } else { scanty(seed) }
    for is_given in [true, false] {
      made = lay_out(with_a_far_field(other, is_given), attempts: 2)
      trees = trees_of(made)

      // The spot may be the only one that some wanted variety can have.
      in_the_way = trees[other.spots.size]
      if in_the_way is not none and trees.count(tree => tree == in_the_way) == 1 { continue }
      expect made.standings.last_items(2).all(standing => standing.is_backed_up())
    }
  }
}

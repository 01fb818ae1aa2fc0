// Orchards for tests, and a slow model of the pollination rule, written from the spec.
import random
import ./draft { Draft }
import ./orchard { Backup, Bloom, Length, Orchard, Variety }
import ./plan { Plan }

// A variety that flowers with every other one from here.
pub fn variety(
  name: Str,
  wanted: Int,
  pollinates: [Size],
  is_pollen_only: Bool = false,
) -> Variety {
  blooms: List<Bloom> = [Bloom { first: 10, last: 20 }, Bloom { first: 30, last: 40 }]
  Variety { name, wanted, is_pollen_only, blooms, pollinates }
}

// A variety that needs no pollen itself, and that's only ordered for its own unless it's wanted.
pub fn crab(pollinates: [Size], wanted: Int = 0) -> Variety {
  variety("Crab", wanted, pollinates, is_pollen_only: true)
}

// Rows of these sizes, 4 m apart, with a spot every 2 m.
pub fn block(sizes: [Int], metres_of_reach: Int, varieties: [Variety]) -> Orchard {
  var site = Orchard { seasons: ["early", "late"], varieties, reach: metres_of_reach * 100 }
  for at, size in sizes { site.add_row("{at + 1}", at * 400, 0, 200, size) }
  site
}

// A small, awkward orchard. Its rows are ragged and out of order, and some share a line.
pub fn awkward(seed: Int) -> Orchard {
  var rng = random.new(seed)
  var site = Orchard {
    seasons: ["early", "late"],
    varieties: [],
    reach: rng.between(1, 12) * 100,
    min_overlap: rng.between(1, 3),
  }

  kinds = rng.between(1, 5)
  for id in 0..kinds {
    var made = Variety {
      name: "V{id}",
      wanted: max(rng.between(-5, 25), 0),
      is_pollen_only: rng.chance(0.1),
    }

    for _ in site.seasons {
      first = rng.below(8)
      made.blooms.push(Bloom { first: i32(first), last: i32(first + rng.between(3, 12)) })
    }

    for receiver in 0..kinds {
      if rng.chance(if receiver == id { 0.1 } else { 0.7 }) { made.pollinates.push(receiver) }
    }

    site.varieties.push(made)
  }

  for place in rng.sample(List.filled_by(10, at => at), rng.between(1, 7)) {
    y = place % 2 * 3400 + rng.between(-2, 2) * 100
    site.add_row("R{place}", (place / 2 - 2) * 300, y, rng.between(1, 3) * 100, rng.between(1, 10))
  }

  share_existing = if rng.chance(0.5) { 0.0 } else { rng.float() }
  for edit spot in site.spots {
    if rng.chance(share_existing) { spot.existing = rng.below(kinds) }
  }

  site
}

// Asks for this backup for every variety, as the option does.
pub fn with_backup(take site: Orchard, backup: Backup) -> Orchard {
  for edit kind in site.varieties { kind.backup = backup }
  site
}

// An awkward orchard whose varieties ask for the same backup, or each for its own.
pub fn awkward_with_backups(seed: Int) -> Orchard {
  var rng = random.new(seed + 1)
  var site = with_backup(awkward(seed), if rng.chance(0.5) { :tree } else { :variety })
  if rng.chance(0.5) {
    for edit kind in site.varieties { kind.backup = Backup.all[rng.below(Backup.all.size)] }
  }

  site
}

// Gives rows away, by a mark for each. A is the first variety, and a dot leaves the row alone.
pub fn give(take site: Orchard, marks: Str) -> Orchard {
  for edit spot in site.spots {
    if marks[spot.row] != '.' { spot.given = Size(marks[spot.row] - 'A') }
  }

  site
}

// An awkward orchard, with or without backups, in which some rows or all of them are given. Often a
// variety's wanted count is just what fills its rows.
pub fn awkward_with_given_rows(seed: Int) -> Orchard {
  var rng = random.new(seed + 2), marks = ""
  var site = if rng.chance(0.5) { awkward(seed) } else { awkward_with_backups(seed) }
  share_given = if rng.chance(0.1) { 1.0 } else { 0.4 }
  for _ in site.rows {
    marks.push(if rng.chance(share_given) { u8(65 + rng.below(site.varieties.size)) } else { '.' })
  }

  site = give(site, marks)
  for id in 0..site.varieties.size {
    held = site.spots.count(spot => (spot.existing else spot.given) == id)
    if held > 0 and rng.chance(0.4) { site.varieties[id].wanted = held }
  }

  site
}

// Looks at every tree and every day, and returns the spots of the donors of the tree at `at`.
pub fn model_donors(site: Orchard, trees: [Size?], at: Size) -> List<Size> {
  var donors = List<Size>()
  receiver = trees[at] else return donors
  for other, tree in trees {
    donor = site.varieties[tree else continue]
    across = site.spots[at].x - site.spots[other].x
    along = site.spots[at].y - site.spots[other].y
    var is_good = other != at
      and donor.pollinates.has(receiver)
      and across * across + along * along <= site.reach * site.reach
    for season, bloom in site.varieties[receiver].blooms {
      var days = 0
      for day in bloom.first..=bloom.last {
        if donor.blooms[season].first <= day <= donor.blooms[season].last { days += 1 }
      }

      if days < site.min_overlap { is_good = false }
    }

    if is_good { donors.push(other) }
  }

  donors
}

pub fn model_uncovered(site: Orchard, trees: [Size?]) -> List<Size> {
  List.filled_by(trees.size, at => Size(at)).filter(at => {
    trees[at] is some(id)
      and not site.varieties[id].is_pollen_only
      and model_donors(site, trees, at).is_empty()
  })
}

// Returns the covered trees that need a backup, and that some one loss would leave with no donor.
pub fn model_at_risk(site: Orchard, trees: [Size?]) -> List<Size> {
  List.filled_by(trees.size, at => Size(at)).filter(at => {
    kind = site.varieties[trees[at] else return false]
    donors = model_donors(site, trees, at)
    not kind.is_pollen_only and match kind.backup {
      :unneeded => false
      :tree => donors.any(lost => donors.all(donor => donor == lost))
      :variety => donors.any(lost => donors.all(donor => trees[donor] == trees[lost]))
    }
  })
}

pub fn trees_of(made: Plan) -> List<Size?> { made.cells.map(cell => cell.variety()) }

// Draws the rows with a space between them. A is the first variety, and a dot is an empty spot.
pub fn picture(site: Orchard, trees: [Size?]) -> Text {
  marks = trees.map(tree => if tree is some(id) { "{Char(u8(65 + id))}" } else { "." })
  site.rows.map(row => marks[row.first..row.end()].join("")).join(" ")
}

// Makes a draft from such a picture.
pub fn drawn(site: Orchard, marks: Str) -> Draft {
  var layout = Draft(site)
  for at, mark in marks.replace(" ", "").bytes {
    if mark != '.' { layout.set(at, mark - 'A') }
  }

  layout
}

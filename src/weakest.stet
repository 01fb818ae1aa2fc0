// Lists every tree that has no pollen or is at risk, and then the covered ones that are closest to
// having none.
import unicode
import ./coverage { Supply }
import ./orchard { Orchard, VarietyId }
import ./plan { Plan }
import ./planting_map

// Says what the grower would have to change for an uncovered tree of this variety.
fn why_uncovered(site: Orchard, receiver: VarietyId) -> Text {
  var suitable = List<Text>(), mistimed = List<Text>()
  for id, donor in site.varieties {
    if not donor.pollinates.has(receiver) { continue }
    seasons = List.filled_by(site.seasons.size, season => Size(season))
    if seasons.first_where(season => site.overlap(id, receiver, season) < site.min_overlap)
        is some(season) {
      mistimed.push("{donor.name} in {site.seasons[season]}")
    } else {
      suitable.push(donor.name)
    }
  }

  if not suitable.is_empty() { return "no {suitable.join(" or ")} within reach" }
  if not mistimed.is_empty() { return "too little bloom overlap with {mistimed.join(", ")}" }
  "pollination.csv lists no donor for it"
}

fn variety_at(made: Plan, at: Size) -> VarietyId {
  made.cells[at].variety() else panic("only trees are listed")
}

// Names a tree and its place, as in "Crab, row 1, spot 3".
fn tree_at(made: Plan, at: Size) -> Text {
  row = made.site.rows[made.site.spots[at].row]
  name = made.site.varieties[variety_at(made, at)].name
  "{name}, row {row.name}, spot {planting_map.spot_numbers(row, at, 1)}"
}

// Lists the trees that have a remark. Neighbours share a line if their variety and remark are the
// same. Returns none if no tree has one.
fn table_of_runs(made: Plan, heading: Str, remark_on: fn(Size) -> Text?) -> Text? {
  var lines: List<List<Text>> = [["Row", "Spots", "Variety", heading]]
  for row in made.site.rows {
    var at = row.first
    entries = List.filled_by(row.size, step => {
      remark_on(row.first + step).map(remark => (variety_at(made, row.first + step), remark))
    })

    for run in entries.chunks_by(entry => entry) {
      if run[0] is some((id, remark)) {
        lines.push([
          row.name,
          planting_map.spot_numbers(row, at, run.size),
          made.site.varieties[id].name,
          remark,
        ])
      }

      at += run.size
    }
  }

  if lines.size == 1 { none } else { unicode.format_table(lines, [:left, :left, :left, :left]) }
}

fn uncovered_table(made: Plan) -> Text? {
  reasons = List.filled_by(made.site.varieties.size, id => why_uncovered(made.site, id))
  table_of_runs(made, "Why", at => {
    if made.standings[at] is :uncovered { reasons[variety_at(made, at)] } else { none }
  })
}

// A tree at risk has one donor, or donors of one variety, so the nearest stands for them all.
fn at_risk_table(made: Plan) -> Text? {
  site = made.site
  if not site.needs_backup() { return none }
  ids = List.filled_by(site.varieties.size, id => VarietyId(id))
  suitable_counts = ids.map(receiver => ids.count(donor => site.suits(donor, receiver)))
  table_of_runs(made, "Depends on", at => {
    :covered(Supply { reserve: :at_risk, nearest, .. }) = made.standings[at] else return none
    receiver = variety_at(made, at)
    if site.varieties[receiver].needed_backup() is :tree { return tree_at(made, nearest) }
    name = site.varieties[variety_at(made, nearest)].name
    if suitable_counts[receiver] == 1 { "{name}, the only variety that suits it" } else { name }
  })
}

data Covered { at: Size, supply: Supply, squared_distance: Int }

// It's a covered tree, with the plan's own facts about it.
spec fn is_from(tree: Covered, made: Plan) -> Bool {
  spots = made.site.spots
  tree.at < min(made.standings.size, spots.size)
    and tree.supply.nearest < spots.size
    and made.standings[tree.at] == :covered(tree.supply)
    and tree.squared_distance
      == orchard.separation_squared(spots[tree.at], spots[tree.supply.nearest])
}

// A tree is weaker with fewer donors, then a shorter overlap, and then a longer way to a donor.
spec fn is_weaker(a: Covered, b: Covered) -> Bool {
  if a.supply.donors != b.supply.donors { return a.supply.donors < b.supply.donors }
  if a.supply.days != b.supply.days { return a.supply.days < b.supply.days }
  a.squared_distance > b.squared_distance
}

fn covered_trees(made: Plan) -> List<Covered> {
  claim result.size == made.standings.count(standing => standing is :covered(_))
  claim every tree in result { is_from(tree, made) }
  claim every at, standing in made.standings {
    if standing is :covered(_) {
      any tree in result { tree.at == at }
    }
  }

  claim result.all_distinct(tree => tree.at)

  var covered = List<Covered>()
  for at, standing in made.standings {
    invariant every tree in covered { tree.at < at }

    :covered(supply) = standing else continue
    squared = orchard.squared_distance(made.site.spots[at], made.site.spots[supply.nearest])
    covered.push(Covered { at, supply, squared_distance: Int(squared) })
  }

  covered
}

// Returns the weakest of the covered trees, starting with the very weakest.
fn ranked(made: Plan, most: Size) -> List<Covered> {
  claim result.size == min(most, made.standings.count(standing => standing is :covered(_)))
  claim every tree in result { is_from(tree, made) }
  claim result.all_distinct(tree => tree.at)
  claim every j in 0..result.size {
    every i in 0..j { not is_weaker(result[j], result[i]) }
  }

  // No tree is passed over for a stronger one.
  claim every other: Covered {
    if is_from(other, made) and not result.has(other) {
      every tree in result { not is_weaker(other, tree) }
    }
  }

  var covered = covered_trees(made)
  covered.sort_by(tree => (tree.supply.donors, tree.supply.days, -tree.squared_distance))
  covered.truncate(most)
  covered
}

fn covered_line(made: Plan, tree: Covered) -> List<Text> {
  site = made.site
  row = site.rows[site.spots[tree.at].row]
  metres = F64(tree.squared_distance).sqrt() / 100.0
  [
    row.name,
    planting_map.spot_numbers(row, tree.at, 1),
    site.varieties[variety_at(made, tree.at)].name,
    "{tree.supply.donors}",
    tree.supply.days.with_noun("day", "days"),
    "{metres.to_fixed(2)} m",
    tree_at(made, tree.supply.nearest),
  ]
}

// `most_covered` only limits the covered trees. None that's uncovered or at risk is ever left out.
pub fn text(made: Plan, most_covered: Size) -> Text {
  var sections = List<Text>()
  if uncovered_table(made) is some(table) { sections.push("Not covered:\n{table}") }
  if at_risk_table(made) is some(table) { sections.push("At risk:\n{table}") }

  covered = ranked(made, most_covered).map(tree => covered_line(made, tree))
  if not covered.is_empty() {
    var lines: List<List<Text>> = [["Row", "Spot", "Variety", "Donors", "Overlap", "Nearest", ""]]
    lines.append(covered)
    table = unicode.format_table(lines, [:left, :right, :left, :right, :right, :right, :left])
    sections.push("Covered, with the least to spare:\n{table}")
  }

  if sections.is_empty() { "None to list.\n" } else { sections.join("\n") }
}

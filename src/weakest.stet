// Lists every tree that has no pollen, and then the covered ones that are closest to having none.
import unicode
import ./coverage { Supply }
import ./orchard { Orchard, VarietyId }
import ./plan { Plan }
import ./planting_map

// Says what the grower would have to change for an uncovered tree of this variety.
fn why_uncovered(site: Orchard, receiver: VarietyId) -> Text {
  var suitable = List<Text>(), mistimed = List<Text>()
  for id, donor in site.varieties {
    if not donor.pollinates.has(receiver) { continue }
    seasons = List.filled_by(site.seasons.size, season => Size(season))
    if seasons.first_where(season => site.overlap(id, receiver, season) < site.min_overlap)
        is some(season) {
      mistimed.push("{donor.name} in {site.seasons[season]}")
    } else {
      suitable.push(donor.name)
    }
  }

  if not suitable.is_empty() { return "no {suitable.join(" or ")} within reach" }
  if not mistimed.is_empty() { return "too little bloom overlap with {mistimed.join(", ")}" }
  "pollination.csv lists no donor for it"
}

fn variety_at(made: Plan, at: Size) -> VarietyId {
  made.cells[at].variety() else panic("only trees are listed")
}

fn uncovered_lines(made: Plan) -> List<List<Text>> {
  site = made.site
  reasons = List.filled_by(site.varieties.size, id => why_uncovered(site, id))
  var lines = List<List<Text>>()
  for row in site.rows {
    var at = row.first
    lacking = List.filled_by(row.size, step => {
      if made.standings[row.first + step] is :uncovered {
        made.cells[row.first + step].variety()
      } else {
        none
      }
    })

    for run in lacking.chunks_by(variety => variety) {
      if run[0] is some(id) {
        lines.push([
          row.name,
          planting_map.spot_numbers(row, at, run.size),
          site.varieties[id].name,
          reasons[id],
        ])
      }

      at += run.size
    }
  }

  lines
}

data Covered { at: Size, supply: Supply, squared_distance: Int }

// The fewest donors come first, then the shortest overlap, and then the longest way to a donor.
fn ranked(made: Plan) -> List<Covered> {
  var covered = List<Covered>()
  for at, standing in made.standings {
    :covered(supply) = standing else continue
    squared = orchard.squared_distance(made.site.spots[at], made.site.spots[supply.nearest])
    covered.push(Covered { at, supply, squared_distance: Int(squared) })
  }

  covered.sort_by(tree => (tree.supply.donors, tree.supply.days, -tree.squared_distance))
  covered
}

fn covered_line(made: Plan, tree: Covered) -> List<Text> {
  site = made.site
  row = site.rows[site.spots[tree.at].row]
  donor = tree.supply.nearest
  donor_row = site.rows[site.spots[donor].row]
  metres = F64(tree.squared_distance).sqrt() / 100.0
  [
    row.name,
    planting_map.spot_numbers(row, tree.at, 1),
    site.varieties[variety_at(made, tree.at)].name,
    "{tree.supply.donors}",
    tree.supply.days.with_noun("day", "days"),
    "{metres.to_fixed(2)} m",
    "{site.varieties[variety_at(made, donor)].name}, row {donor_row.name}, spot {planting_map.spot_numbers(donor_row, donor, 1)}",
  ]
}

// `most_covered` only limits the covered trees. No uncovered one is ever left out.
pub fn text(made: Plan, most_covered: Size) -> Text {
  var sections = List<Text>()
  uncovered = uncovered_lines(made)
  if not uncovered.is_empty() {
    var lines: List<List<Text>> = [["Row", "Spots", "Variety", "Why"]]
    lines.append(uncovered)
    sections.push("Not covered:\n{unicode.format_table(lines, [:left, :left, :left, :left])}")
  }

  covered = ranked(made).first_items(most_covered).map(tree => covered_line(made, tree))
  if not covered.is_empty() {
    var lines: List<List<Text>> = [["Row", "Spot", "Variety", "Donors", "Overlap", "Nearest", ""]]
    lines.append(covered)
    table = unicode.format_table(lines, [:left, :right, :left, :right, :right, :right, :left])
    sections.push("Covered, with the least to spare:\n{table}")
  }

  if sections.is_empty() { "None to list.\n" } else { sections.join("\n") }
}

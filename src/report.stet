// Words a plan for the grower.
import unicode
import ./coverage
import ./holdings
import ./input { Metres }
import ./orchard { VarietyId }
import ./plan { Plan }
import ./planting_map
import ./targets
import ./waste
import ./weakest

fn metres(centimetres: Int) -> Text {
  "{Metres.units(centimetres).text().without_trailing_zeros()} m"
}

fn trees(count: Int) -> Text { count.with_noun("tree", "trees") }

fn at_risk_count(made: Plan) -> Int { made.standings.count(standing => standing.is_at_risk()) }

fn empty_count(made: Plan) -> Int { made.cells.count(cell => cell is :empty) }

// Returns how many of each variety are missing from the wanted count. It's negative for extra ones.
fn shortfalls(made: Plan) -> List<Int> {
  claim result.size == made.order.size
  claim every id, missing in result { missing == holdings.lacked(made.site, id) - made.order[id] }

  aims = targets.of(made.site)
  List.filled_by(aims.size, id => aims[id].limit - aims[id].existing - made.order[id])
}

fn short_count(made: Plan) -> Int { shortfalls(made).sum(amount => max(amount, 0)) }

// The spot is empty, and isn't given to a variety that has all of its trees.
spec fn is_usable(made: Plan, at: Int) -> Bool {
  0 <= at < min(made.cells.size, made.site.spots.size)
    and made.cells[at] is :empty
    and (made.site.spots[at].given is not some(id)
      or (id < made.order.size and made.order[id] < holdings.lacked(made.site, id)))
}

fn usable_count(made: Plan) -> Int {
  claim result >= 0
  claim (result > 0) == any at in 0..made.cells.size { is_usable(made, at) }

  missing = shortfalls(made)
  var count = 0
  for at, spot in made.site.spots {
    // The prover can find this itself, but it shows why the claim holds.
    invariant count >= 0 and (count > 0) == any earlier in 0..at { is_usable(made, earlier) }

    if spot.given is some(id) and missing[id] <= 0 { continue }
    if made.cells[at] is :empty { count += 1 }
  }

  count
}

// Returns how many wanted trees are missing, of those that the empty spots would hold.
fn left_out_count(made: Plan) -> Int { min(short_count(made), usable_count(made)) }

// A tree of this variety is missing, and the spot is empty and isn't given to another.
spec fn is_left_out(made: Plan, id: Int, at: Int) -> Bool {
  0 <= id < made.order.size
    and 0 <= at < min(made.cells.size, made.site.spots.size)
    and made.order[id] < holdings.lacked(made.site, id)
    and made.cells[at] is :empty
    and (made.site.spots[at].given is not some(owner) or owner == id)
}

// Says whether some tree has no pollen, or was left out for want of it.
pub fn warns_of_pollen(made: Plan) -> Bool {
  claim result
    == (made.standings.any(standing => standing is :uncovered) or any at in 0..made.cells.size {
      any id in 0..made.order.size { is_left_out(made, id, at) }
    })

  made.uncovered_count() > 0 or left_out_count(made) > 0
}

// Says whether some tree is at risk.
pub fn warns_of_risk(made: Plan) -> Bool {
  claim result == any at, standing in made.standings {
    standing is :covered(_)
      and coverage.backup_for(made.site, made.cells, at) is not :unneeded
      and not coverage.has_backup(made.site, made.cells, at)
  }

  at_risk_count(made) > 0
}

// The variety is wanted, and has no tree on the map.
spec fn is_absent(made: Plan, id: Int) -> Bool {
  0 <= id < made.site.varieties.size
    and made.site.varieties[id].wanted > 0
    and waste.tree_count(made.cells, id) == 0
}

fn absent_varieties(made: Plan) -> List<VarietyId> {
  claim every id in result { is_absent(made, id) }
  claim every id in 0..made.site.varieties.size {
    if is_absent(made, id) { result.has(id) }
  }

  counts = waste.tree_counts(made)
  List
    .filled_by(counts.size, id => VarietyId(id))
    .filter(id => made.site.varieties[id].wanted > 0 and counts[id] == 0)
}

// Says whether some wanted variety has no tree, new or existing.
pub fn warns_of_absence(made: Plan) -> Bool {
  claim result == any id in 0..made.site.varieties.size { is_absent(made, id) }

  not absent_varieties(made).is_empty()
}

fn backup_line(made: Plan) -> Text {
  backed_up = made.standings.count(standing => standing.is_backed_up())
  needy = made.cells.count(
    cell => cell.variety() is some(id) and made.site.varieties[id].needed_backup() is not :unneeded
  )
  "Backed up: {backed_up} of the {needy} that need a backup.\n"
}

fn summary(made: Plan) -> Text {
  site = made.site
  planted = made.cells.size - empty_count(made)
  kinds = site.rows.map(
    row => Set.of(made.cells[row.first..row.end()].filter_map(cell => cell.variety())).size
  )
  covered = made.standings.count(standing => standing is :covered(_))
  exempt = made.standings.count(standing => standing is :needs_no_pollen)
  var text = """
    Reach: {metres(site.reach)}. Blooms overlap by at least {site.min_overlap.with_noun("day", "days")} in each season: {site.seasons.join(", ")}.
    Spots: {made.order.sum()} new, {planted - made.order.sum()} existing, {empty_count(made)} empty.
    Whole rows: {kinds.count(count => count == 1)} of the {kinds.count(count => count > 0)} planted.
    Covered: {covered} of the {planted - exempt} that need pollen.

    """
  if site.needs_backup() { text.add(backup_line(made)) }
  if made.uncovered_count() > 0 {
    text.add("WARNING: no pollen reaches {trees(made.uncovered_count())}.\n")
  }

  left_out = left_out_count(made)
  if left_out > 0 {
    text.add(
      "WARNING: the plan leaves out {trees(left_out)}, for lack of pollen in the empty spots.\n"
    )
  }

  if warns_of_risk(made) {
    text.add("WARNING: no backup for {trees(at_risk_count(made))}.\n")
  }

  for id in absent_varieties(made) {
    text.add("WARNING: the plan has no {site.varieties[id].name}.\n")
  }

  text
}

fn nursery_order(made: Plan) -> Text {
  existing = targets.existing_counts(made.site)
  missing = shortfalls(made)
  var lines: List<List<Text>> = [["Variety", "Order", "Existing", "Wanted", ""]]
  for id, variety in made.site.varieties {
    note = if missing[id] > 0 {
      "{missing[id]} short"
    } else if missing[id] < 0 {
      "{-missing[id]} extra, for pollen"
    } else {
      ""
    }

    lines.push([variety.name, "{made.order[id]}", "{existing[id]}", "{variety.wanted}", note])
  }

  wanted = made.site.varieties.sum(variety => Int(variety.wanted))
  lines.push(["Total", "{made.order.sum()}", "{existing.sum()}", "{wanted}", ""])
  unicode.format_table(lines, [:left, :right, :right, :right, :left])
}

pub fn text(made: Plan, weakest_count: Size) -> Text {
  [
    summary(made),
    "PLANTING MAP\n{planting_map.text(made)}",
    "NURSERY ORDER\n{nursery_order(made)}",
    "WEAKEST SPOTS\n{weakest.text(made, weakest_count)}",
  ].join("\n")
}

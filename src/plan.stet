// Turns a proposed layout into the map and the order. The rules hold whatever is proposed, so the
// search needs no proof.
import ./coverage { Cell, Standing }
import ./orchard { Orchard, Spot, VarietyId }

pub type Plan {
  pub readonly site: Orchard,
  pub readonly cells: List<Cell>,          // One for each spot.
  pub readonly standings: List<Standing>,  // One for each spot.
  pub readonly order: List<Int>,           // How many trees to buy of each variety.
}
  claim @cells.size == @site.spots.size and @standings.size == @cells.size

  // Existing trees stay where they are, and nothing else is passed off as one.
  claim every at, spot in @site.spots { keeps_existing(@cells[at], spot.existing) }

  // No other variety is planted in a row that the grower gave.
  claim every at, spot in @site.spots {
    if spot.given is some(owner) and @cells[at] is :new(planted) { planted == owner }
  }

  // The order has exactly the new trees on the map.
  claim @order.size == @site.varieties.size
  claim every variety, amount in @order { amount == @cells.count(cell => is_new(cell, variety)) }
  claim every cell in @cells {
    if cell is :new(variety) { variety < @order.size }
  }

  claim every at, standing in @standings { coverage.is_earned(standing, @site, @cells, at) }

spec fn keeps_existing(cell: Cell, existing: VarietyId?) -> Bool {
  if existing is some(variety) { cell == :existing(variety) } else { cell is not :existing(_) }
}

spec fn is_new(cell: Cell, variety: Int) -> Bool { cell is :new(planted) and planted == variety }

// `proposal` has a variety or none for each spot. It's ignored where a tree already stands, and
// in a given row it only decides whether there's a tree.
pub fn Plan.new(site: Orchard, proposal: [VarietyId?]) -> Plan {
  require proposal.size == site.spots.size
  claim identical(result.site, site)
  claim every at, spot in site.spots {
    if spot.existing is none and spot.admits(proposal[at]) {
      result.cells[at].variety() == proposal[at]
    }
  }

  cells = List.filled_by(proposal.size, at => cell_for(site.spots[at], proposal[at]))
  Plan {
    site,
    cells,
    standings: coverage.survey(site, cells),
    order: count_new(cells, site.varieties.size),
  }
}

pub fn Plan.uncovered_count(self) -> Int { @standings.count(standing => standing is :uncovered) }

fn cell_for(spot: Spot, proposed: VarietyId?) -> Cell {
  if spot.existing is some(variety) { return :existing(variety) }
  if proposed is some(variety) { :new(spot.given else variety) } else { :empty }
}

fn count_new(cells: [Cell], varieties: Size) -> List<Int> {
  claim result.size == varieties
  claim every variety, amount in result { amount == cells.count(cell => is_new(cell, variety)) }
  claim every cell in cells {
    if cell is :new(variety) { variety < varieties }
  }

  var amounts = List.filled(varieties, 0)
  for cell in cells {
    if cell is :new(variety) { amounts[variety] += 1 }
  }

  amounts
}

// A tree that's called backed up keeps a donor whichever one tree is lost, and if the grower asked
// for `variety`, whichever one variety's pollen is.
pub proof fn a_backup_survives_a_loss(
  made: Plan,
  at: Size,
  lost_tree: Size,
  lost_variety: VarietyId,
) {
  require at < made.cells.size and made.standings[at].is_backed_up()
  claim any donor in 0..made.cells.size {
    donor != lost_tree and coverage.gives_pollen(made.site, made.cells, donor, at)
  }

  claim if made.cells[at].variety() is some(id) and made.site.varieties[id].backup is :variety {
    any donor in 0..made.cells.size {
      made.cells[donor].variety() != lost_variety
        and coverage.gives_pollen(made.site, made.cells, donor, at)
    }
  }
}

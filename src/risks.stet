// Keeps track of which trees in a draft are at risk, as its trees are changed.
import ./orchard { Backup, Orchard, VarietyId }

// One tree's donors. The sums are of their varieties' ids, which shows whether they're all of one
// variety without keeping a count for each variety at each spot.
data Tally { backup: Backup = :unneeded, donors: Int = 0, sum: Int = 0, sum_of_squares: Int = 0 }

fn Tally.add(edit self, variety: VarietyId, amount: Int) {
  @donors += amount
  @sum += amount * variety
  @sum_of_squares += amount * variety * variety
}

fn Tally.is_at_risk(self) -> Bool {
  match @backup {
    :unneeded => false
    :tree => @donors == 1

    // The ids are all the same just when their variance is 0.
    :variety => @donors > 0 and i128(@donors) * @sum_of_squares == i128(@sum) * @sum
  }
}

pub type Risks {
  backups: List<Backup>,  // For each variety.
  tallies: List<Tally>,   // For each spot.
  pub readonly count: Int = 0,
}

// Returns the risks of an orchard with no trees.
pub fn Risks.new(site: Orchard) -> Risks {
  Risks {
    backups: site.varieties.map(variety => variety.needed_backup()),
    tallies: List.filled(site.spots.size, Tally {}),
  }
}

pub fn Risks.has(self, at: Size) -> Bool { @tallies[at].is_at_risk() }

// Says whether one more donor, of this variety, would back up a tree that's at risk.
pub fn Risks.would_end(self, at: Size, donor: VarietyId) -> Bool {
  tally = @tallies[at]
  tally.backup is :tree or tally.sum != tally.donors * donor
}

// Takes in that the tree at `at` has changed. It has no donors until they're added.
pub fn Risks.reset(edit self, at: Size, tree: VarietyId?) {
  @count -= Int(@has(at))
  @tallies[at] = Tally { backup: tree.map(variety => @backups[variety]) else :unneeded }
}

pub fn Risks.add_donor(edit self, at: Size, variety: VarietyId, amount: Int) {
  @count -= Int(@has(at))
  @tallies[at].add(variety, amount)
  @count += Int(@has(at))
}

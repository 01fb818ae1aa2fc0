// Sorts the varieties by what the search can do about their pollen.
import ./orchard { Orchard, VarietyId }
import ./targets { Target }

// A gap is only counted for a variety that's `:coverable`. Otherwise the search would leave out a
// whole variety for want of a line in the table, where the grower is better off being told.
pub type Need =
  | nothing
  | coverable
  | hopeless     // Nothing can pollinate it, so it's a donor to avoid.
  | last_resort  // Nothing can pollinate it, but a wanted variety has no better source of pollen.

// `suits` is by donor, and then by receiver.
pub fn of(site: Orchard, suits: [List<Bool>], aims: [Target]) -> List<Need> {
  var is_relied_on = List.filled(suits.size, false)
  var dependents = List<VarietyId>()
  for id in reverse dead_ends(site, suits) {
    is_relied_on[id] = dependents.any(taker => suits[id][taker])
    if is_relied_on[id]
        or aims[id].to_plant > 0
        or (aims[id].existing == 0 and aims[id].limit > 0) {
      dependents.push(id)
    }
  }

  List.filled_by(suits.size, id => {
    if site.varieties[id].is_pollen_only { return Need.nothing }
    if suits.any(takers => takers[id]) { return :coverable }
    if is_relied_on[id] { :last_resort } else { :hopeless }
  })
}

// Says of each variety whether it needs a backup that no added pollen tree could give it. A donor
// that can't be covered itself is never added as one.
pub fn beyond_backup(site: Orchard, suits: [List<Bool>], needs: [Need]) -> List<Bool> {
  usable =
    List.filled_by(suits.size, id => VarietyId(id)).filter(id => needs[id] is :nothing | :coverable)
  List.filled_by(suits.size, id => {
    donors = usable.count(donor => suits[donor][id])
    needs[id] is :coverable and match site.varieties[id].needed_backup() {
      :unneeded => false
      :tree => donors < 1
      :variety => donors < 2
    }
  })
}

// Returns the varieties that can't be planted without leaving some tree uncovered, because every
// chain of donors behind them ends in one that has none. Each comes after all of its donors.
fn dead_ends(site: Orchard, suits: [List<Bool>]) -> List<VarietyId> {
  needy = List
    .filled_by(suits.size, id => VarietyId(id))
    .filter(id => not site.varieties[id].is_pollen_only)
  var donors_left = List.filled_by(suits.size, id => Int(suits.count(takers => takers[id])))
  var found = needy.filter(id => donors_left[id] == 0), done = 0
  while done < found.size {
    donor = found[done]
    done += 1
    for taker in needy.filter(id => suits[donor][id]) {
      donors_left[taker] -= 1
      if donors_left[taker] == 0 { found.push(taker) }
    }
  }

  found
}

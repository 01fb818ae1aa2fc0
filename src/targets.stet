// Decides how many trees of each variety the layout aims for.
import ./orchard { Orchard, TreeCount }

pub data Target {
  existing: Int,
  given_spots: Int,  // The free spots in the rows that are given to it.
  to_plant: Int,     // Its trees in those, and its share of the other free spots.
  limit: Int,        // Any tree beyond this many is one that nobody wanted.
}

pub fn Target.total(self) -> Int { @existing + @to_plant }

// How many of the trees to plant go in the rows that are given to it.
pub fn Target.in_given_rows(self) -> Int { min(@given_spots, @limit - @existing) }

pub spec fn existing_count(site: Orchard, id: Int) -> Int {
  site.spots.count(spot => spot.existing is some(variety) and variety == id)
}

pub fn existing_counts(site: Orchard) -> List<Int> {
  claim result.size == site.varieties.size
  claim every id, count in result { count == existing_count(site, id) }

  var counts = List.filled(site.varieties.size, 0)
  for spot in site.spots {
    if spot.existing is some(variety) { counts[variety] += 1 }
  }

  counts
}

fn given_spot_counts(site: Orchard) -> List<Size> {
  var counts = List.filled(site.varieties.size, Size(0))
  for spot in site.spots {
    if spot.existing is none and spot.given is some(variety) { counts[variety] += 1 }
  }

  counts
}

pub fn of(site: Orchard) -> List<Target> {
  claim result.size == site.varieties.size

  // Existing trees count toward the wanted ones, so only the difference is planted.
  claim every id, target in result {
    target.existing == existing_count(site, id)
      and target.limit == max(site.varieties[id].wanted, target.existing)
      and 0 <= target.in_given_rows() <= target.to_plant <= target.limit - target.existing
  }

  existing = existing_counts(site)
  lacking =
    List.filled_by(existing.size, id => TreeCount(max(site.varieties[id].wanted - existing[id], 0)))
  given_spots = given_spot_counts(site)
  still_lacking =
    List.filled_by(existing.size, id => TreeCount(max(lacking[id] - given_spots[id], 0)))
  shares = share(site.spots.size - existing.sum() - given_spots.sum(), still_lacking)
  List.filled_by(existing.size, id => Target {
    existing: existing[id],
    given_spots: given_spots[id],
    to_plant: min(given_spots[id], lacking[id]) + shares[id],
    limit: existing[id] + lacking[id],
  })
}

// Returns the fewest trees that each variety should be left with. That's four fifths of its target,
// but no more than a quarter of the largest target, so that it's the large ones that give way.
pub fn minimums(aims: [Target]) -> List<Int> {
  largest = aims.map(aim => aim.total()).max() else 0
  aims.map(aim => {
    kept = min(aim.total() - aim.total() / 5, largest.ceil_div(4))
    if aim.limit > 0 { max(kept, 1) } else { 0 }
  })
}

// Gives each request all that it asks for if there's room, and otherwise its share of the room.
fn share(room: TreeCount, requests: [TreeCount]) -> List<Int> {
  claim result.size == requests.size and result.sum() == min(room, requests.sum())
  claim every at, given in result { 0 <= given <= requests[at] }

  var total = 0
  for request in requests { total += request }
  if total <= room { return requests.map(request => Int(request)) }

  // Each share is rounded down, and its remainder is carried to the next.
  var shares = List<Int>(), carry = 0
  for at, request in requests {
    invariant 0 <= carry < total and shares.sum() * total + carry == room * requests[..at].sum()

    due = room * request + carry
    shares.push(due / total)
    carry = due % total
  }

  shares
}

expect share(100, [30, 0, 50]) == [30, 0, 50]
expect share(40, [30, 0, 50]) == [15, 0, 25]
expect share(0, []).is_empty()

test "shares use the room, and are within one tree of fair" (room: u8, asked: List<u8>) {
  total = asked.sum(request => Int(request))
  shares = share(room, asked.map(request => TreeCount(request)))
  expect shares.sum() == min(room, total)
  for at, given in shares {
    expect 0 <= given <= asked[at]
    if total > room { expect (given * total - Int(room) * asked[at]).abs() < total }
  }
}

// What the grower supplies, and the rules for when one tree can pollinate another.
import cli

// Positions are whole centimetres, so that a tree exactly at the edge of reach is judged exactly.
// The ranges only keep the arithmetic from overflowing.
pub type Coordinate = Int where -1_000_000_000_000 <= it <= 1_000_000_000_000
pub type Length = Int where 1 <= it <= 1_000_000

pub const max_spots = 1_000_000
pub type TreeCount = Int where 0 <= it <= max_spots
pub type Days = Int where 1 <= it <= 366

// A position in `Orchard.varieties`.
pub type VarietyId = Size

// A longer bloom is taken for a mistyped month, which would make blooms seem to overlap.
pub const max_bloom_days = 30

// The first and last days in flower, as day numbers.
pub data Bloom { first: i32, last: i32 } where 1 <= Int(last) - first + 1 <= max_bloom_days

// The loss that a tree's pollen has to survive: none, any one tree, or any one variety.
pub type Backup = unneeded | tree | variety

pub Backup is cli.Cli { unneeded as "none" }

pub data Variety {
  name: Text,
  wanted: TreeCount,             // This includes the trees that are already there.
  is_pollen_only: Bool = false,  // It isn't grown for fruit, so it needs no donor.
  blooms: List<Bloom> = [],      // One for each season.
  pollinates: List<VarietyId> = [],
  backup: Backup = :unneeded,  // What the grower asked for. See `needed_backup`.
}

pub fn Variety.needed_backup(self) -> Backup {
  // The claims about backups lean on this function, so it has its own.
  claim if @is_pollen_only { result is :unneeded } else { result == @backup }

  if @is_pollen_only { :unneeded } else { @backup }
}

// Rows are parallel. Each stands at `x`, and runs from `y` toward larger values of y. Its spots are
// `first..first + size` in `Orchard.spots`.
pub data Row { name: Text, x: Coordinate, y: Coordinate, spacing: Length, first: Size, size: Size }

// A place for one tree.
pub data Spot {
  row: Size,
  x: Coordinate,
  y: Coordinate,
  existing: VarietyId? = none,
  given: VarietyId? = none,  // The variety that the grower gave its row to.
}

// Says whether its row may be planted with this. Any row may have an empty spot.
pub fn Spot.admits(self, tree: VarietyId?) -> Bool {
  // The claim on `Plan.new` leans on this function, so it has its own.
  claim result == not (@given is some(owner) and tree is some(planted) and planted != owner)

  @given is none or tree is none or tree == @given
}

pub data Orchard {
  seasons: List<Text>,
  varieties: List<Variety>,
  rows: List<Row> = [],
  spots: List<Spot> = [],
  reach: Length,
  min_overlap: Days = 1,
}

pub fn Orchard.needs_backup(self) -> Bool {
  claim result == any variety in @varieties {
    not variety.is_pollen_only and variety.backup is not :unneeded
  }

  @varieties.any(variety => variety.needed_backup() is not :unneeded)
}

// Returns the same orchard, with no backup asked for.
pub fn Orchard.without_backups(self) -> Orchard {
  claim identical(self, Orchard { ..result, varieties: @varieties })
  claim result.varieties.size == @varieties.size
  claim every id, variety in result.varieties {
    variety.backup is :unneeded
      and identical(@varieties[id], Variety { ..variety, backup: @varieties[id].backup })
  }

  Orchard { ..self, varieties: @varieties.map(variety => Variety { ..variety, backup: :unneeded }) }
}

pub fn Row.end(self) -> Int { @first + @size }

// Returns the rows in the order that the map shows them: across the orchard by x, and then along it
// by y. The search works in this order too, so that each row follows its neighbour.
pub fn in_map_order(rows: [Row]) -> List<Row> { rows.sorted_by(row => (row.x, row.y)) }

pub fn Orchard.add_row(
  edit self,
  name: Str,
  x: Coordinate,
  y: Coordinate,
  spacing: Length,
  size: TreeCount,
  given: VarietyId? = none,
) {
  // The row's spots are evenly spaced from its start, and the other rows' spots are left alone.
  claim @spots.size == (old @spots).size + size and (old @spots).is_prefix_of(@spots)
  claim every step, spot in @spots[(old @spots).size..] {
    spot.row == (old @rows).size
      and spot.x == x
      and spot.y == y + step * spacing
      and spot.existing is none
      and spot.given == given
  }

  row = @rows.size
  @rows.push(Row { name, x, y, spacing, first: @spots.size, size })
  for step in 0..size { @spots.push(Spot { row, x, y: y + step * spacing, given }) }
}

pub spec fn is_in_flower(bloom: Bloom, day: Int) -> Bool { bloom.first <= day <= bloom.last }

// Both are in flower for a stretch of this many days.
pub spec fn flower_together(a: Bloom, b: Bloom, days: Int) -> Bool {
  spec start = max(Int(a.first), Int(b.first))
  is_in_flower(a, start)
    and is_in_flower(b, start)
    and is_in_flower(a, start + days - 1)
    and is_in_flower(b, start + days - 1)
}

// The two varieties flower together for this many days in every season.
pub spec fn always_flower_together(orchard: Orchard, a: Int, b: Int, days: Int) -> Bool {
  0 <= a < orchard.varieties.size
    and 0 <= b < orchard.varieties.size
    and every season in 0..orchard.seasons.size {
      season < orchard.varieties[a].blooms.size
        and season < orchard.varieties[b].blooms.size
        and flower_together(
          orchard.varieties[a].blooms[season],
          orchard.varieties[b].blooms[season],
          days,
        )
    }
}

// The table lists the pair in this direction, and the two flower together in every season.
pub spec fn is_suitable(orchard: Orchard, donor: Int, receiver: Int) -> Bool {
  always_flower_together(orchard, donor, receiver, orchard.min_overlap)
    and any listed in orchard.varieties[donor].pollinates { listed == receiver }
}

pub spec fn separation_squared(a: Spot, b: Spot) -> Int {
  (a.x - b.x) * (a.x - b.x) + (a.y - b.y) * (a.y - b.y)
}

pub spec fn is_within(a: Spot, b: Spot, reach: Int) -> Bool {
  separation_squared(a, b) <= reach * reach
}

pub fn shared_days(a: Bloom, b: Bloom) -> Int {
  claim every day: Int {
    if is_in_flower(a, day) and is_in_flower(b, day) { result >= 1 }
  }

  claim if a.last < b.first or b.last < a.first { result == 0 }

  max(Int(min(a.last, b.last)) - max(a.first, b.first) + 1, 0)
}

pub fn Orchard.overlap(self, a: VarietyId, b: VarietyId, season: Size) -> Int {
  shared_days(@varieties[a].blooms[season], @varieties[b].blooms[season])
}

// Returns how many days two varieties flower together in their worst season.
pub fn Orchard.shortest_overlap(self, a: VarietyId, b: VarietyId) -> Int {
  require not @seasons.is_empty()
  claim result >= 0
  claim if result >= 1 { always_flower_together(self, a, b, result) }
  claim not always_flower_together(self, a, b, result + 1)

  var days = @overlap(a, b, 0)
  for season in 1..@seasons.size { days = min(days, @overlap(a, b, season)) }
  days
}

// Says whether pollen of the donor's variety is of use to the receiver's, wherever they stand.
pub fn Orchard.suits(self, donor: VarietyId, receiver: VarietyId) -> Bool {
  require donor < @varieties.size and receiver < @varieties.size
  claim result == is_suitable(self, donor, receiver)

  // What the receiver can pollinate plays no part.
  claim if not @varieties[donor].pollinates.has(receiver) { not result }

  if not @varieties[donor].pollinates.has(receiver) { return false }
  for season in 0..@seasons.size {
    if @overlap(donor, receiver, season) < @min_overlap { return false }
  }

  true
}

pub fn squared_distance(a: Spot, b: Spot) -> i128 {
  claim result == separation_squared(a, b)

  across = i128(a.x - b.x)
  along = i128(a.y - b.y)
  across * across + along * along
}

pub fn reaches(a: Spot, b: Spot, reach: Length) -> Bool {
  claim result == is_within(a, b, reach)

  squared_distance(a, b) <= reach * reach
}

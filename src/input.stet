// Reads the rows and the existing trees, and puts all of the sheets together as an Orchard.
import csv
import ./orchard { Backup, Days, Length, Orchard, max_spots }
import ./sheet { Line, Mistake, Name, Names }
import ./variety_sheets

// A unit of Metres is a centimetre. Positions have room for map coordinates.
pub type Metres = Decimal(2)
pub type Distance = Metres where 0.01 <= it <= 10_000
type Position = Metres where -10_000_000 <= it <= 10_000_000
type SpotCount = Int where 1 <= it <= max_spots

// The text of each file.
pub data Sheets { varieties: Text, bloom: Text, pollination: Text, rows: Text, existing: Text = "" }

data RowRecord {
  row: Name,
  x: Position,
  y: Position,
  spacing: Distance,
  spots: SpotCount,
  variety: Text?,
}

data ExistingRecord { row: Name, spots: Text, variety: Name }
RowRecord is csv.Csv
ExistingRecord is csv.Csv

pub fn read(
  sheets: Sheets,
  reach: Length,
  min_overlap: Days,
  usual_backup: Backup = :unneeded,
) -> Orchard {
  catalogue = variety_sheets.read(sheets.varieties, sheets.bloom, sheets.pollination, usual_backup)
  var site = Orchard {
    seasons: catalogue.seasons,
    varieties: catalogue.varieties,
    reach,
    min_overlap,
  }

  row_names = read_rows(edit site, sheets.rows, catalogue.names)
  refuse_overlapping_rows(site)
  read_existing(edit site, sheets.existing, row_names, catalogue.names)
  site
}

fn read_rows(edit site: Orchard, text: Str, variety_names: Names) -> Names {
  var names = Names(:rows)
  for (line, record) in sheet.records<RowRecord>(:rows, text, ["variety"]) {
    if site.spots.size + record.spots > max_spots {
      fail line.mistake("the rows have more than {max_spots.with_commas()} spots in all")
    }

    names.add(record.row, line)
    given = if record.variety is some(name) { some(variety_names.id(name, line)) } else { none }
    site.add_row(
      record.row, record.x.units, record.y.units, record.spacing.units, record.spots, given,
    )
  }

  if site.rows.is_empty() { fail Mistake { sheet: :rows, message: "no rows are listed" } }
  names
}

// A copied line would otherwise put two trees in one place, each a donor for the other.
fn refuse_overlapping_rows(site: Orchard) {
  rows = orchard.in_map_order(site.rows)
  for at in 1..rows.size {
    before = rows[at - 1]
    row = rows[at]
    if row.x == before.x and row.y <= site.spots[before.end() - 1].y {
      fail Mistake {
        sheet: :rows,
        message: "the rows \"{before.name}\" and \"{row.name}\" overlap",
      }
    }
  }
}

fn read_existing(edit site: Orchard, text: Str, row_names: Names, variety_names: Names) {
  for (line, record) in sheet.records<ExistingRecord>(:existing, text) {
    row = site.rows[row_names.id(record.row, line)]
    variety = variety_names.id(record.variety, line)
    (first, last) = parse_range(record.spots)
      else fail line.mistake("spots: must be a number such as 7, or a range such as 1-20")
    if first < 1 or last > row.size {
      fail line.mistake("the row \"{row.name}\" only has spots 1 to {row.size}")
    }

    for number in first..=last {
      edit spot = site.spots[row.first + number - 1]
      if spot.existing is not none {
        fail line.mistake("spot {number} of the row \"{row.name}\" already has a tree")
      }

      spot.existing = variety
    }
  }
}

// Reads "7" or "1-20".
fn parse_range(text: Str) -> (Int, Int)? {
  (from, to) = text.cut('-')
  first = try from.trim().to_int()
  last = try (to else from).trim().to_int()
  if first <= last { (first, last) } else { none }
}

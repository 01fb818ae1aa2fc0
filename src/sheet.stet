// Reads the grower's CSV files, and words what's wrong with them.
import csv
import unicode

pub table Sheet | file_name: Str {
  varieties     | "varieties.csv"
  bloom         | "bloom.csv"
  pollination   | "pollination.csv"
  rows          | "rows.csv"
  existing      | "existing.csv"
}

// A mistake in the input. It has no line if it's about the sheet as a whole.
pub data Mistake { sheet: Sheet, line: Int? = none, message: Text }

pub fn Mistake.describe(self) -> Text {
  place = if @line is some(line) { "{@sheet.file_name}, line {line}" } else { @sheet.file_name }
  "{place}: {@message}"
}

// Where a record came from.
pub data Line { sheet: Sheet, number: Int }

pub fn Line.mistake(self, message: Str) -> Mistake {
  Mistake { sheet: @sheet, line: @number, message }
}

// Returns each record with its line. Columns are found by their headings, in any case or order.
// A space or a hyphen in a heading counts as an underscore.
pub fn records<T: csv.Csv + Owned>(
  sheet: Sheet,
  text: Str,
  optional: [Str] = [],
) -> List<(Line, T)> {
  options = csv.RecordOptions { allow_missing: optional, trim_cells: true }
  var found = List<(Line, T)>(), headings = List<Text>()
  {
    var reader = csv.named_reader(text, ',')
    reader.rename_columns(name => name.trim().lower_ascii().replace(" ", "_").replace("-", "_"))
    headings = reader.names
    while reader.next() {
      // Spreadsheets save an empty row as a line of commas.
      if reader.row.all(cell => cell.is_blank()) { continue }
      line = Line { sheet, number: reader.line }
      found.push((line, reader.decode<T>(options)))
      refuse_stray_cells(headings, reader.row, line)
    }
  } catch e {
    fail match e {
      Mistake(mistake) => mistake
      csv.ParseError(bad) => Mistake { sheet, line: bad.line, message: "{bad.kind.message()}" }
      csv.RecordError(bad) => Mistake {
        sheet,
        line: bad.line,
        message: "{bad.column}: {bad.message}",
      }
    }
  }

  // A lone line is taken for the headings. If it's really a record, it mustn't be lost in silence.
  if found.is_empty() and headings.any(heading => not heading.is_empty()) {
    for column in csv.column_names<T>() {
      if not headings.has(column) and not optional.has(column) {
        fail Mistake { sheet, line: 1, message: "{column}: there's no column with this name" }
      }
    }
  }

  found
}

// A spreadsheet pads the headings out to its longest line, so a list that runs on into the next
// cells looks like a column with no heading. It mustn't be lost in silence.
fn refuse_stray_cells(headings: [Text], cells: [Text], line: Line) {
  for at, cell in cells {
    if headings[at].is_empty() and not cell.is_blank() {
      fail line.mistake("\"{cell}\" is in a column with no heading")
    }
  }
}

// Names are printed in the report, so they can't be blank or move the cursor.
pub type Name = Text
  where not unicode.trim(it).is_empty(), "can't be blank",
    not it.chars.any(c => c.is_unsafe_to_print() or c == '\n' or c == '\t'),
    "can't have a control character"

// Numbers the names in one sheet, so that other sheets can refer to them in any case.
pub type Names { sheet: Sheet, ids: Map<Text, Size> = Map() }

pub fn Names.new(sheet: Sheet) -> Names { Names { sheet } }

pub fn Names.add(edit self, name: Str, line: Line) {
  key = unicode.name_key(name)
  if @ids.has(key) { fail line.mistake("\"{name}\" is listed twice") }
  id = @ids.size
  @ids[key] = id
}

pub fn Names.id(self, name: Str, line: Line) -> Size {
  @ids.get(unicode.name_key(name)) else fail line.mistake("\"{name}\" isn't in {@sheet.file_name}")
}

// Prints where each tree goes, as a grid and as a list to plant from.
import unicode
import ./coverage { Cell }
import ./nearby { Nearby }
import ./orchard { Row, Variety }
import ./plan { Plan }

const alphabet = "ABCDEFGHIJKLMNOPQRSTUVWXYZ"
const spots_per_line = 40

// Gives each variety its own capital, from its name if it can. Past 26, they get several each.
fn symbols_for(varieties: [Variety]) -> List<Text> {
  var symbols = List<Text>()
  if varieties.size > alphabet.size {
    var width = 2
    while alphabet.size.pow(width) < varieties.size { width += 1 }
    return List.filled_by(varieties.size, id => base_26(id, width))
  }

  for variety in varieties {
    initials = variety.name.words().map(word => word[..word.first_bytes(1).size]).join("")
    letter = "{initials}{variety.name}{alphabet}".upper_ascii()
        .char_list()
        .first_where(c => c is 'A'..='Z' and not symbols.has("{c}"))
      else panic("there's a letter for each variety")
    symbols.push("{letter}")
  }

  symbols
}

fn base_26(number: Int, width: Int) -> Text {
  var text = ""
  for place in reverse 0..width {
    text.push(alphabet[number / alphabet.size.pow(place) % alphabet.size])
  }

  text
}

// Says for each spot whether it has a new tree that stands alone in its row and gives pollen.
fn pollen_trees(made: Plan) -> List<Bool> {
  near = Nearby(made.site)
  List.filled_by(made.cells.size, at => {
    :new(variety) = made.cells[at] else return false
    row = made.site.rows[made.site.spots[at].row]
    is_alone = (at == row.first or made.cells[at - 1].variety() != variety)
      and (at + 1 == row.end() or made.cells[at + 1].variety() != variety)
    is_alone and near.list(at).any(other => coverage.is_donor(made.site, made.cells, at, other))
  })
}

// Numbers the first spot, and every fifth one.
fn ruler(start: Int, end: Int, cell_width: Int) -> Text {
  var text = "{start + 1}"
  for number in start + 5..=end by 5 {
    text = "{text.pad_end((number - 1 - start) * cell_width)}{number}"
  }

  text
}

fn grid(made: Plan, take rows: List<Row>, symbols: [Text], is_pollen_tree: [Bool]) -> Text {
  width = symbols[0].size
  var text = "", start = 0
  while rows.map(row => row.size).max() is some(longest) {
    end = min(start + spots_per_line, longest)
    var lines: List<List<Text>> = [["Row", ruler(start, end, width + 1)]]
    for row in rows {
      var line = ""
      for at in row.first + start..row.first + min(end, row.size) {
        line.add(match made.cells[at] {
          :empty => ".".pad_end(width)
          :existing(variety) => symbols[variety].lower_ascii()
          :new(variety) => symbols[variety]
        })

        line.add(
          if made.standings[at] is :uncovered {
            "!"
          } else if made.standings[at].is_at_risk() {
            "?"
          } else if is_pollen_tree[at] {
            "*"
          } else {
            " "
          }
        )
      }

      lines.push([row.name, line.trim_end()])
    }

    text.add("{unicode.format_table(lines, [:left, :left])}\n")
    start = end
    rows.retain(row => row.size > end)
  }

  text
}

// Writes a range of spots, given as indexes, in the row's own numbers.
pub fn spot_numbers(row: Row, first: Int, size: Int) -> Text {
  number = first - row.first + 1
  if size == 1 { "{number}" } else { "{number}-{number + size - 1}" }
}

fn planting_list(made: Plan, rows: [Row], is_pollen_tree: [Bool]) -> Text {
  var lines: List<List<Text>> = [["Row", "Spots", "Trees"]]
  for row in rows {
    var at = row.first
    for run in made.cells[row.first..row.end()].chunks_by(cell => cell) {
      what: Text = match run[0] {
        :empty => "leave empty"
        :existing(variety) => "keep {run.size} {made.site.varieties[variety].name}"
        :new(variety) => "plant {run.size} {made.site.varieties[variety].name}"
      }

      note = if is_pollen_tree[at] { " *" } else { "" }
      lines.push([
        if at == row.first { row.name } else { "" },
        spot_numbers(row, at, run.size),
        "{what}{note}",
      ])
      at += run.size
    }
  }

  unicode.format_table(lines, [:left, :left, :left])
}

pub fn text(made: Plan) -> Text {
  rows = orchard.in_map_order(made.site.rows)
  symbols = symbols_for(made.site.varieties)
  is_pollen_tree = pollen_trees(made)
  var key = ""
  for id, variety in made.site.varieties { key.add("{symbols[id]}  {variety.name}\n") }
  risk_mark = if made.site.needs_backup() { "   ? at risk" } else { "" }

  """
    {grid(made, rows, symbols, is_pollen_tree)}{key}
    Capitals are new trees, and small letters are existing ones.
    * single pollen tree   ! not covered   . empty spot{risk_mark}

    {planting_list(made, rows, is_pollen_tree)}
    """
}

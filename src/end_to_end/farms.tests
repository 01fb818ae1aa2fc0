// The tests in this folder run the real main on a simulated machine. Each describes a Farm, and
// calls its `run`.
import server/scenarios { CommandResult, run_command, write_file }
import ../main

// Any two of these flower together in both seasons, except that Dolgo is too early for some in the
// late one. Cox and Gala share 6 days in the early season, and 3 in the late one.
const usual_bloom = """
  Bramley,early,2024-04-20,2024-04-30
  Cox,early,2024-04-15,2024-04-25
  Crab,early,2024-04-15,2024-04-29
  Dolgo,early,2024-04-13,2024-04-23
  Fuji,early,2024-04-22,2024-05-02
  Gala,early,2024-04-20,2024-04-30
  Honeycrisp,early,2024-04-22,2024-05-02
  Idared,early,2024-04-16,2024-04-25
  Jonagold,early,2024-04-19,2024-04-28
  Malus,early,2024-04-20,2024-04-30
  Snowdrift,early,2024-04-21,2024-05-03
  Bramley,late,2021-05-06,2021-05-16
  Cox,late,2021-05-02,2021-05-08
  Crab,late,2021-05-01,2021-05-15
  Dolgo,late,2021-04-25,2021-05-05
  Fuji,late,2021-05-07,2021-05-17
  Gala,late,2021-05-06,2021-05-16
  Honeycrisp,late,2021-05-08,2021-05-18
  Idared,late,2021-05-02,2021-05-11
  Jonagold,late,2021-05-05,2021-05-14
  Malus,late,2021-05-06,2021-05-16
  Snowdrift,late,2021-05-07,2021-05-19
  """

// The lines of each sheet, without its headings. Unless those are given, a sheet has as many of the
// usual ones as its first line has cells.
pub data Farm {
  rows: Text,
  varieties: Text,
  pollination: Text,
  existing: Text? = none,     // With none, there's no existing.csv.
  bloom: Text = usual_bloom,  // Only the lines for this farm's varieties and seasons are written.
  seasons: List<Text> = ["early", "late"],
  row_headings: Text? = none,
  variety_headings: Text? = none,
  other_files: List<(Text, List<u8>)> = [],
}

// Two rows of three, for two varieties that pollinate each other.
pub const cox_and_gala = Farm {
  rows: "West,0,0,3,3\nEast,4,0,3,3\n",
  varieties: "Cox,3\nGala,3\n",
  pollination: "Cox,Gala\nGala,Cox\n",
}

// One row of three spots, for two Galas and the Fuji that stands in the middle.
pub const short_row = Farm {
  rows: "1,0,0,3,3\n",
  varieties: "Gala,2\nFuji,1\n",
  pollination: "Gala,Fuji\nFuji,Gala\n",
  existing: "1,2,Fuji\n",
  seasons: ["early"],
}

// Its report when the blooms overlap by this many days.
pub fn short_row_report(days: Int) -> Text {
  """
    Reach: 15 m. Blooms overlap by at least 1 day in each season: early.
    Spots: 2 new, 1 existing, 0 empty.
    Whole rows: 0 of the 1 planted.
    Covered: 3 of the 3 that need pollen.

    PLANTING MAP
    Row  1
    1    G*f G*

    G  Gala
    F  Fuji

    Capitals are new trees, and small letters are existing ones.
    * single pollen tree   ! not covered   . empty spot

    Row  Spots  Trees
    1    1      plant 1 Gala *
         2      keep 1 Fuji
         3      plant 1 Gala *

    NURSERY ORDER
    Variety  Order  Existing  Wanted
    Gala         2         0       2
    Fuji         0         1       1
    Total        2         1       3

    WEAKEST SPOTS
    Covered, with the least to spare:
    Row  Spot  Variety  Donors  Overlap  Nearest
    1       1  Gala          1   {days} days   3.00 m  Fuji, row 1, spot 2
    1       3  Gala          1   {days} days   3.00 m  Fuji, row 1, spot 2
    1       2  Fuji          2   {days} days   3.00 m  Gala, row 1, spot 1

    """
}

pub fn Farm.with_file(take self, name: Str, contents: [u8]) -> Farm {
  @other_files.push((name, contents))
  self
}

fn sheet(lines: Str, usual_headings: [Str], headings: Text? = none) -> Text {
  width = lines.lines()[0].count(",") + 1
  "{headings else usual_headings[..width].join(",")}\n{lines}"
}

fn Farm.own_bloom(self) -> Text {
  names = @varieties.lines().map(line => line.cut(',').0)
  @bloom.lines()
    .filter(line => {
      cells = line.split(',').list()
      names.has(cells[0]) and @seasons.has(cells[1])
    })
    .join("\n")
}

fn Farm.write(self) {
  row_columns = ["row", "x", "y", "spacing", "spots", "variety"]
  variety_columns = ["variety", "wanted", "pollen_only", "backup"]
  write_file("farm/rows.csv", sheet(@rows, row_columns, @row_headings))
  write_file("farm/varieties.csv", sheet(@varieties, variety_columns, @variety_headings))
  write_file("farm/bloom.csv", sheet(@own_bloom(), ["variety", "season", "first", "last"]))
  write_file("farm/pollination.csv", sheet(@pollination, ["donor", "pollinates"]))
  if @existing is some(lines) {
    write_file("farm/existing.csv", sheet(lines, ["row", "spots", "variety"]))
  }

  for (name, contents) in @other_files { write_file("farm/{name}", contents) }
}

// Writes the sheets in the folder "farm" of a new machine, and runs the command there.
pub fn Farm.run(self, options: Str = "", folder: Str = "farm") -> CommandResult {
  var ran = CommandResult {}
  scenarios.run(main.main, autostart: false, () => {
    @write()
    ran = run_command("{folder} {options}")
  })

  ran
}

pub fn warnings(ran: CommandResult) -> List<Text> {
  ran.stdout.lines().filter(line => line.starts_with("WARNING")).map(line => "{line}")
}

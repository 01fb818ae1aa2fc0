// orchard FOLDER [--reach METRES] [--overlap DAYS] [--weakest N] [--backup LOSS]
import cli
import io
import system
import ./input { Distance, Sheets }
import ./orchard { Backup, Days, TreeCount }
import ./planner
import ./report
import ./sheet { Mistake, Sheet }

const exit_warning: u8 = 1
const exit_bad_input: u8 = 2
const exit_output_lost: u8 = 3

// Lays out apple varieties along rows so that every tree has compatible pollen nearby, and prints
// a planting map, a nursery order and the weakest spots.
//
// FOLDER holds these CSV files, with these headings:
//   rows.csv         row,x,y,spacing,spots (and variety, to give a row to one)
//   varieties.csv    variety,wanted (and pollen_only and backup, if you like)
//   bloom.csv        variety,season,first,last
//   pollination.csv  donor,pollinates
//   existing.csv     row,spots,variety (only if there are trees already)
data Options {
  folder: cli.File,
  reach: Distance = 15,        // how far a donor may be from a tree
  overlap: Days = 1,           // how long two blooms must overlap in each season
  weakest: TreeCount = 10,     // how many of the weakest covered trees to list
  backup: Backup = :unneeded,  // the loss that each tree's pollen must survive
}

Options is cli.Cli {
  folder as "FOLDER",
  reach as "--reach METRES",
  overlap as "--overlap DAYS",
  weakest as "--weakest N",
  backup as "--backup LOSS"
}

fn read_sheet(folder: Path, which: Sheet) -> Text { io.read_text("{folder}/{which.file_name}") }

// There are no existing trees only if the folder lists nothing that begins with "existing", in any
// case. A failed read wouldn't show that, since a broken link is reported as missing too.
fn read_existing_sheet(folder: Path) -> Text {
  file_name = Sheet.existing.file_name
  names = io.list_names(folder).filter(name => name.lower_ascii().starts_with("existing"))
  if names.has(file_name) { return read_sheet(folder, :existing) }
  if names.first_where(listed => listed.equals_no_case_ascii(file_name)) is some(name) {
    return io.read_text("{folder}/{name}")
  }

  // The listing's own order isn't byte order, if a name isn't UTF-8.
  misnamed = names.min_by(name => system.raw_name_bytes(name)) else return ""
  fail Mistake {
    sheet: :existing,
    message: "it's missing, but the folder has \"{misnamed}\", "
      + "so save that as {file_name} or move it out of the folder",
  }
}

fn read_sheets(folder: Path) -> Sheets {
  Sheets {
    rows: read_sheet(folder, :rows),
    varieties: read_sheet(folder, :varieties),
    bloom: read_sheet(folder, :bloom),
    pollination: read_sheet(folder, :pollination),
    existing: read_existing_sheet(folder),
  }
}

fn complain(exit_code: u8, message: Str) -> u8 {
  io.report(exit_code, "orchard: {system.unquoted_line(message)}")
}

fn main() -> u8 {
  options = cli.read<Options>("orchard") catch e { return cli.report(e) }
  sheets = read_sheets(options.folder.path()) catch e {
    return match e {
      io.Error(error) => complain(exit_bad_input, "{error}")
      Mistake(mistake) => complain(exit_bad_input, mistake.describe())
    }
  }

  site = input.read(sheets, options.reach.units, options.overlap, options.backup) catch mistake {
    return complain(exit_bad_input, mistake.describe())
  }

  made = planner.lay_out(site)
  io.with_stdout(add => add(report.text(made, options.weakest))) catch e {
    return complain(exit_output_lost, "the output is incomplete: {e}")
  }

  has_warning =
    report.warns_of_pollen(made) or report.warns_of_risk(made) or report.warns_of_absence(made)
  if has_warning { exit_warning } else { 0 }
}

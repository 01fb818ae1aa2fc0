// Finding existing.csv, and refusing a folder in which it may have been misnamed.
import random
import server/scenarios { CommandResult }
import ./farms { Farm, cox_and_gala, short_row, short_row_report }

fn misnamed(name: Str) -> CommandResult {
  CommandResult {
    exit_code: 2,
    stderr: "orchard: existing.csv: it's missing, but the folder has \"{name}\", "
      + "so save that as existing.csv or move it out of the folder\n",
  }
}

test "existing trees in a misnamed file aren't ordered again" with scenarios {
  name = each("existing.csv.csv", "existing.xlsx")
  expect cox_and_gala.with_file(name, "row,spots,variety\nWest,2,Gala\n").run() == misnamed(name)
}

test "near misses stop the plan until there's an existing.csv, and are then ignored"
    with scenarios {
  standing_fuji = "row,spots,variety\n1,2,Fuji\n"
  cluttered = Farm { ..short_row, existing: none }
    .with_file("existing.txt", standing_fuji)
    .with_file("EXISTING-trees.xlsx", "not a sheet\n")
  expect cluttered.run() == misnamed("EXISTING-trees.xlsx")

  mended = cluttered
    .with_file("Existing.csv", standing_fuji)
    .with_file("existing.csv.bak", "row,spots,variety\n1,1-3,Gala\n")
  expect mended.run() == CommandResult { stdout: short_row_report(9) }
}

// Names that begin with "existing" but aren't existing.csv, in byte order.
const near_misses: List<Text> = [
  "EXISTING-trees.xlsx",
  "Existing trees.csv",
  "eXiStInG.CSV.bak",
  "existing",
  "existing (10).csv",
  "existing (2).csv",
  "existing.csv ",
  "existing.csv.csv",
  "existing.txt",
  "existingtrees.csv",
  "existingé.csv",
]

const other_names: List<Text> = [
  "existin.csv", "old existing.csv", ".existing.csv", "e", "rows.bak",
]

test "whatever is in the folder, existing.csv alone is read, or the first near miss is named" (
  seed: u32,
) with scenarios {
  var rng = random.new(seed)
  share = rng.float() * rng.float()
  strays = near_misses.filter(_ => rng.chance(share))
  clutter = strays + other_names.filter(_ => rng.chance(0.5))
  has_sheet = each(false, true)
  name = ["existing.csv", "Existing.csv", "EXISTING.CSV"][rng.below(3)]
  is_blank = rng.chance(0.3)
  var farm = cox_and_gala
  if has_sheet {
    farm = farm.with_file(name, if is_blank { "" } else { "row,spots,variety\nWest,2,Gala\n" })
  }

  for other in rng.sample(clutter, clutter.size) {
    farm = farm.with_file(other, "row,spots,variety\nEast,1-3,Cox\n")
  }

  ran = farm.run()
  if not has_sheet and strays.first() is some(first) {
    expect ran == misnamed(first)
  } else {
    expect ran.exit_code == 0
    expect ran.stdout.contains(" new, {Int(has_sheet and not is_blank)} existing")
  }
}

// Reading the sheets, and refusing those with mistakes.
import server/scenarios { CommandResult }
import ./farms { Farm, cox_and_gala, short_row, short_row_report }

test "bad input prints no plan" with scenarios {
  expect cox_and_gala.run(folder: "none") == CommandResult {
    exit_code: 2,
    stderr: "orchard: \"none/rows.csv\": no such file or folder\n",
  }

  expect cox_and_gala.run("--reach 0").exit_code == 2
  expect cox_and_gala.run("--overlap 0").exit_code == 2

  expect Farm { ..cox_and_gala, existing: "West,4,Gala\n" }.run() == CommandResult {
    exit_code: 2,
    stderr: "orchard: existing.csv, line 2: the row \"West\" only has spots 1 to 3\n",
  }

  // Trees that can't be read mustn't be taken for no trees.
  expect cox_and_gala.with_file("existing.csv", [0xff]).run().exit_code == 2
}

test "rows that overlap get no plan" with scenarios {
  expect Farm { ..cox_and_gala, rows: "1,0,0,3,3\n2,0,6,3,3\n" }.run() == CommandResult {
    exit_code: 2,
    stderr: "orchard: rows.csv: the rows \"1\" and \"2\" overlap\n",
  }
}

test "a variety with no dates for one season gets no plan" with scenarios {
  farm = Farm {
    rows: "1,0,0,3,3\n2,4,0,3,3\n",
    varieties: "Gala,3,\nFuji,3,\n",
    pollination: "Fuji,Gala\nGala,Fuji\n",
    bloom: """
      Gala,early,2024-04-20,2024-04-30
      Fuji,early,2024-04-20,2024-04-30
      Gala,late,2024-05-06,2024-05-16
      """,
  }

  expect farm.run() == CommandResult {
    exit_code: 2,
    stderr: "orchard: bloom.csv: Fuji has no dates for the season \"late\"\n",
  }
}

test "a mistyped month doesn't make blooms seem to overlap" with scenarios {
  farm = Farm {
    rows: List.filled_by(8, at => "{at + 1},{at * 4},0,1.5,40\n").join(""),
    varieties: "Idared,160,\nFuji,160,\nCrab,0,yes\n",
    pollination: "Idared,Fuji\nFuji,Idared\nCrab,Idared; Fuji\n",
    bloom: """
      Idared,early,2024-04-12,2024-05-21
      Fuji,early,2024-04-23,2024-05-03
      Crab,early,2024-04-14,2024-04-30
      """,
  }

  expect farm.run() == CommandResult {
    exit_code: 2,
    stderr: "orchard: bloom.csv, line 2: Idared would flower for 40 days, and the limit is 30, so check the months and years\n",
  }
}

test "a bloom of 30 days gets a plan, and one of 31 in a later season doesn't" with scenarios {
  var farm = short_row
  farm.bloom = "Gala,early,2024-02-10,2024-03-10\nFuji,early,2024-03-08,2024-03-18\n"
  expect farm.run() == CommandResult { stdout: short_row_report(3) }

  farm.seasons = ["early", "late"]
  farm.bloom = """
    Gala,early,2024-04-20,2024-04-30
    Fuji,early,2024-04-22,2024-05-02
    Gala,late,2021-05-09,2021-05-19
    Fuji,late,2021-05-01,2021-05-31
    """
  expect farm.run() == CommandResult {
    exit_code: 2,
    stderr: "orchard: bloom.csv, line 5: Fuji would flower for 31 days, and the limit is 30, "
      + "so check the months and years\n",
  }
}

test "a crab under the heading pollen-only isn't reported as having no pollen" with scenarios {
  farm = Farm {
    ..short_row,
    variety_headings: "variety,wanted,Pollen-only",
    varieties: "Gala,2,\nCrab,1,yes\n",
    bloom: "Gala,early,2024-04-20,2024-04-30\nCrab,early,2024-04-12,2024-04-27\n",
    pollination: "Crab,Gala\n",
    existing: "1,1,Crab\n",
  }

  expect farm.run() == CommandResult {
    stdout: """
      Reach: 15 m. Blooms overlap by at least 1 day in each season: early.
      Spots: 2 new, 1 existing, 0 empty.
      Whole rows: 0 of the 1 planted.
      Covered: 2 of the 2 that need pollen.

      PLANTING MAP
      Row  1
      1    c G G

      G  Gala
      C  Crab

      Capitals are new trees, and small letters are existing ones.
      * single pollen tree   ! not covered   . empty spot

      Row  Spots  Trees
      1    1      keep 1 Crab
           2-3    plant 2 Gala

      NURSERY ORDER
      Variety  Order  Existing  Wanted
      Gala         2         0       2
      Crab         0         1       1
      Total        2         1       3

      WEAKEST SPOTS
      Covered, with the least to spare:
      Row  Spot  Variety  Donors  Overlap  Nearest
      1       3  Gala          1   8 days   6.00 m  Crab, row 1, spot 1
      1       2  Gala          1   8 days   3.00 m  Crab, row 1, spot 1

      """,
  }
}

test "a sheet with both pollen_only and pollen-only gets no plan" with scenarios {
  farm = Farm {
    ..short_row,
    variety_headings: "variety,wanted,pollen_only,pollen-only",
    varieties: "Gala,2,,yes\nFuji,1,,\n",
  }

  expect farm.run() == CommandResult {
    exit_code: 2,
    stderr: "orchard: varieties.csv, line 1: two columns have the same name\n",
  }
}

// Asking for backups, and what the plan and the report then have.
import server/scenarios { CommandResult }
import ./farms { Farm, cox_and_gala }

test "a backup that isn't one of the three words gets no plan" with scenarios {
  expect cox_and_gala.run("--backup {each("yes", "unneeded", "Tree")}") == CommandResult {
    exit_code: 2,
    stderr: "orchard: --backup has to be one of none, tree, variety (see --help)\n",
  }

  expect Farm { ..cox_and_gala, varieties: "Cox,3,,yes\nGala,0,yes,\n" }.run() == CommandResult {
    exit_code: 2,
    stderr: "orchard: varieties.csv, line 2: backup: must be none, tree, variety or empty\n",
  }
}

test "if no variety needs a backup, the answer is the same as without the option" with scenarios {
  var farm = Farm { ..cox_and_gala, varieties: "Cox,5,\nGala,0,yes\n" }
  plain = farm.run()
  expect farm.run("--backup none") == plain

  farm.varieties = "Cox,5,,none\nGala,0,yes,tree\n"
  expect farm.run("--backup {each("none", "tree", "variety")}") == plain
}

test "each variety gets the backup that its cell names, or else the option's" with scenarios {
  farm = Farm {
    rows: "1,0,0,2,5\n2,20,0,2,5\n3,40,0,2,5\n",
    varieties: """
      Honeycrisp,2,,Variety
      Gala,2,,
      Fuji,2,,none
      Crab,0,yes,tree
      Dolgo,0,yes,
      Snowdrift,0,yes,
      """,
    pollination: """
      Crab,Fuji
      Crab,Gala
      Crab,Honeycrisp
      Dolgo,Honeycrisp
      Snowdrift,Honeycrisp
      """,
    existing: """
      1,1,Crab
      1,2,Honeycrisp
      1,3,Honeycrisp
      2,1,Crab
      2,2,Gala
      2,3,Gala
      3,1,Crab
      3,2,Fuji
      3,3,Fuji
      """,
  }

  expect farm.run("--reach 4 --weakest 0 --backup tree") == CommandResult {
    stdout: """
      Reach: 4 m. Blooms overlap by at least 1 day in each season: early, late.
      Spots: 2 new, 9 existing, 4 empty.
      Whole rows: 0 of the 3 planted.
      Covered: 6 of the 6 that need pollen.
      Backed up: 4 of the 4 that need a backup.

      PLANTING MAP
      Row  1       5
      1    c h h S*.
      2    c g g C*.
      3    c f f . .

      H  Honeycrisp
      G  Gala
      F  Fuji
      C  Crab
      D  Dolgo
      S  Snowdrift

      Capitals are new trees, and small letters are existing ones.
      * single pollen tree   ! not covered   . empty spot   ? at risk

      Row  Spots  Trees
      1    1      keep 1 Crab
           2-3    keep 2 Honeycrisp
           4      plant 1 Snowdrift *
           5      leave empty
      2    1      keep 1 Crab
           2-3    keep 2 Gala
           4      plant 1 Crab *
           5      leave empty
      3    1      keep 1 Crab
           2-3    keep 2 Fuji
           4-5    leave empty

      NURSERY ORDER
      Variety     Order  Existing  Wanted
      Honeycrisp      0         2       2
      Gala            0         2       2
      Fuji            0         2       2
      Crab            1         3       0  1 extra, for pollen
      Dolgo           0         0       0
      Snowdrift       1         0       0  1 extra, for pollen
      Total           2         9       6

      WEAKEST SPOTS
      None to list.

      """,
  }
}

test "under tree, each tree at risk is shown with its one donor" with scenarios {
  farm = Farm {
    rows: "1,0,0,2,8\n",
    varieties: "Honeycrisp,6,\nCrab,0,yes\n",
    pollination: "Crab,Honeycrisp\n",
    existing: """
      1,1,Honeycrisp
      1,2,Honeycrisp
      1,3,Crab
      1,4,Honeycrisp
      1,5,Crab
      1,6,Honeycrisp
      1,7,Honeycrisp
      1,8,Honeycrisp
      """,
  }

  expect farm.run("--reach 4 --weakest 2 --backup tree") == CommandResult {
    exit_code: 1,
    stdout: """
      Reach: 4 m. Blooms overlap by at least 1 day in each season: early, late.
      Spots: 0 new, 8 existing, 0 empty.
      Whole rows: 0 of the 1 planted.
      Covered: 5 of the 6 that need pollen.
      Backed up: 1 of the 6 that need a backup.
      WARNING: no pollen reaches 1 tree.
      WARNING: no backup for 4 trees.

      PLANTING MAP
      Row  1       5
      1    h?h?c h c h?h?h!

      H  Honeycrisp
      C  Crab

      Capitals are new trees, and small letters are existing ones.
      * single pollen tree   ! not covered   . empty spot   ? at risk

      Row  Spots  Trees
      1    1-2    keep 2 Honeycrisp
           3      keep 1 Crab
           4      keep 1 Honeycrisp
           5      keep 1 Crab
           6-8    keep 3 Honeycrisp

      NURSERY ORDER
      Variety     Order  Existing  Wanted
      Honeycrisp      0         6       6
      Crab            0         2       0
      Total           0         8       6

      WEAKEST SPOTS
      Not covered:
      Row  Spots  Variety     Why
      1    8      Honeycrisp  no Crab within reach

      At risk:
      Row  Spots  Variety     Depends on
      1    1-2    Honeycrisp  Crab, row 1, spot 3
      1    6-7    Honeycrisp  Crab, row 1, spot 5

      Covered, with the least to spare:
      Row  Spot  Variety     Donors  Overlap  Nearest
      1       1  Honeycrisp       1   8 days   4.00 m  Crab, row 1, spot 3
      1       7  Honeycrisp       1   8 days   4.00 m  Crab, row 1, spot 5

      """,
  }
}

test "under variety, each tree at risk is shown with the variety that it depends on"
    with scenarios {
  farm = Farm {
    rows: "1,0,0,2,4\n2,20,0,2,3\n3,40,0,2,3\n4,60,0,2,3\n",
    varieties: """
      Honeycrisp,5,
      Jonagold,1,
      Crab,0,yes
      Snowdrift,0,yes
      Dolgo,0,yes
      """,
    pollination: "Crab,Honeycrisp\nDolgo,Honeycrisp\nHoneycrisp,Jonagold\nSnowdrift,Honeycrisp\n",
    existing: """
      1,1,Crab
      1,2,Honeycrisp
      1,3,Honeycrisp
      1,4,Crab
      2,1,Crab
      2,2,Honeycrisp
      2,3,Snowdrift
      3,1,Crab
      3,2,Honeycrisp
      3,3,Dolgo
      4,1,Crab
      4,2,Honeycrisp
      4,3,Jonagold
      """,
  }

  expect farm.run("--reach 4 --weakest 0 --backup variety") == CommandResult {
    exit_code: 1,
    stdout: """
      Reach: 4 m. Blooms overlap by at least 1 day in each season: early, late.
      Spots: 0 new, 13 existing, 0 empty.
      Whole rows: 0 of the 4 planted.
      Covered: 6 of the 6 that need pollen.
      Backed up: 1 of the 6 that need a backup.
      WARNING: no backup for 5 trees.

      PLANTING MAP
      Row  1
      1    c h?h?c
      2    c h s
      3    c h?d
      4    c h?j?

      H  Honeycrisp
      J  Jonagold
      C  Crab
      S  Snowdrift
      D  Dolgo

      Capitals are new trees, and small letters are existing ones.
      * single pollen tree   ! not covered   . empty spot   ? at risk

      Row  Spots  Trees
      1    1      keep 1 Crab
           2-3    keep 2 Honeycrisp
           4      keep 1 Crab
      2    1      keep 1 Crab
           2      keep 1 Honeycrisp
           3      keep 1 Snowdrift
      3    1      keep 1 Crab
           2      keep 1 Honeycrisp
           3      keep 1 Dolgo
      4    1      keep 1 Crab
           2      keep 1 Honeycrisp
           3      keep 1 Jonagold

      NURSERY ORDER
      Variety     Order  Existing  Wanted
      Honeycrisp      0         5       5
      Jonagold        0         1       1
      Crab            0         5       0
      Snowdrift       0         1       0
      Dolgo           0         1       0
      Total           0        13       6

      WEAKEST SPOTS
      At risk:
      Row  Spots  Variety     Depends on
      1    2-3    Honeycrisp  Crab
      3    2      Honeycrisp  Crab
      4    2      Honeycrisp  Crab
      4    3      Jonagold    Honeycrisp, the only variety that suits it

      """,
  }
}

test "a wanted tree is planted though it's at risk, and gets nothing more if one variety suits it"
    with scenarios {
  farm = Farm {
    rows: "1,0,0,2,3\n",
    varieties: "Honeycrisp,2,\nCrab,0,yes\n",
    pollination: "Crab,Honeycrisp\n",
    existing: "1,1,Crab\n",
  }

  expect farm.run("--reach 4 --weakest 0 --backup variety") == CommandResult {
    exit_code: 1,
    stdout: """
      Reach: 4 m. Blooms overlap by at least 1 day in each season: early, late.
      Spots: 2 new, 1 existing, 0 empty.
      Whole rows: 0 of the 1 planted.
      Covered: 2 of the 2 that need pollen.
      Backed up: 0 of the 2 that need a backup.
      WARNING: no backup for 2 trees.

      PLANTING MAP
      Row  1
      1    c H?H?

      H  Honeycrisp
      C  Crab

      Capitals are new trees, and small letters are existing ones.
      * single pollen tree   ! not covered   . empty spot   ? at risk

      Row  Spots  Trees
      1    1      keep 1 Crab
           2-3    plant 2 Honeycrisp

      NURSERY ORDER
      Variety     Order  Existing  Wanted
      Honeycrisp      2         0       2
      Crab            0         1       0
      Total           2         1       2

      WEAKEST SPOTS
      At risk:
      Row  Spots  Variety     Depends on
      1    2-3    Honeycrisp  Crab, the only variety that suits it

      """,
  }
}

test "no backup is ordered that would go uncovered itself" with scenarios {
  farm = Farm {
    rows: "1,0,0,2,4\n",
    varieties: "Honeycrisp,2,\nIdared,0,\nCrab,0,yes\n",
    pollination: "Crab,Honeycrisp\nIdared,Honeycrisp\n",
    existing: "1,1,Crab\n1,2,Honeycrisp\n1,3,Honeycrisp\n",
  }

  expect farm.run("--reach 4 --weakest 0 --backup variety") == CommandResult {
    exit_code: 1,
    stdout: """
      Reach: 4 m. Blooms overlap by at least 1 day in each season: early, late.
      Spots: 0 new, 3 existing, 1 empty.
      Whole rows: 0 of the 1 planted.
      Covered: 2 of the 2 that need pollen.
      Backed up: 0 of the 2 that need a backup.
      WARNING: no backup for 2 trees.

      PLANTING MAP
      Row  1
      1    c h?h?.

      H  Honeycrisp
      I  Idared
      C  Crab

      Capitals are new trees, and small letters are existing ones.
      * single pollen tree   ! not covered   . empty spot   ? at risk

      Row  Spots  Trees
      1    1      keep 1 Crab
           2-3    keep 2 Honeycrisp
           4      leave empty

      NURSERY ORDER
      Variety     Order  Existing  Wanted
      Honeycrisp      0         2       2
      Idared          0         0       0
      Crab            0         1       0
      Total           0         3       2

      WEAKEST SPOTS
      At risk:
      Row  Spots  Variety     Depends on
      1    2-3    Honeycrisp  Crab

      """,
  }
}

test "a backup displaces a wanted tree, and may be at risk itself" with scenarios {
  farm = Farm {
    rows: "1,0,0,2,5\n",
    varieties: "Honeycrisp,4,\nGala,0,\nCrab,0,yes\n",
    pollination: "Crab,Honeycrisp\nGala,Honeycrisp\nHoneycrisp,Gala\n",
    existing: "1,1,Crab\n1,2,Honeycrisp\n1,3,Honeycrisp\n1,4,Honeycrisp\n",
  }

  expect farm.run("--reach 8 --weakest 0 --backup variety") == CommandResult {
    exit_code: 1,
    stdout: """
      Reach: 8 m. Blooms overlap by at least 1 day in each season: early, late.
      Spots: 1 new, 4 existing, 0 empty.
      Whole rows: 0 of the 1 planted.
      Covered: 4 of the 4 that need pollen.
      Backed up: 3 of the 4 that need a backup.
      WARNING: no backup for 1 tree.

      PLANTING MAP
      Row  1       5
      1    c h h h G?

      H  Honeycrisp
      G  Gala
      C  Crab

      Capitals are new trees, and small letters are existing ones.
      * single pollen tree   ! not covered   . empty spot   ? at risk

      Row  Spots  Trees
      1    1      keep 1 Crab
           2-4    keep 3 Honeycrisp
           5      plant 1 Gala *

      NURSERY ORDER
      Variety     Order  Existing  Wanted
      Honeycrisp      0         3       4  1 short
      Gala            1         0       0  1 extra, for pollen
      Crab            0         1       0
      Total           1         4       4

      WEAKEST SPOTS
      At risk:
      Row  Spots  Variety  Depends on
      1    5      Gala     Honeycrisp, the only variety that suits it

      """,
  }
}

test "whole rows are chosen to give the backup, so that no pollen tree is needed" with scenarios {
  farm = Farm {
    rows: "1,0,0,2,3\n2,4,0,2,3\n3,8,0,2,3\n4,12,0,2,3\n5,16,0,2,3\n",
    varieties: """
      Honeycrisp,3,,variety
      Gala,6,,
      Fuji,3,,
      Crab,0,yes,
      """,
    pollination: """
      Crab,Fuji
      Crab,Gala
      Fuji,Gala
      Fuji,Honeycrisp
      Gala,Fuji
      Gala,Honeycrisp
      Honeycrisp,Fuji
      Honeycrisp,Gala
      """,
    existing: """
      2,1,Honeycrisp
      2,2,Honeycrisp
      2,3,Honeycrisp
      3,1,Gala
      3,2,Gala
      3,3,Gala
      5,1,Crab
      5,2,Crab
      5,3,Crab
      """,
  }

  expect farm.run("--reach 4 --weakest 0") == CommandResult {
    stdout: """
      Reach: 4 m. Blooms overlap by at least 1 day in each season: early, late.
      Spots: 6 new, 9 existing, 0 empty.
      Whole rows: 5 of the 5 planted.
      Covered: 12 of the 12 that need pollen.
      Backed up: 3 of the 3 that need a backup.

      PLANTING MAP
      Row  1
      1    F F F
      2    h h h
      3    g g g
      4    G G G
      5    c c c

      H  Honeycrisp
      G  Gala
      F  Fuji
      C  Crab

      Capitals are new trees, and small letters are existing ones.
      * single pollen tree   ! not covered   . empty spot   ? at risk

      Row  Spots  Trees
      1    1-3    plant 3 Fuji
      2    1-3    keep 3 Honeycrisp
      3    1-3    keep 3 Gala
      4    1-3    plant 3 Gala
      5    1-3    keep 3 Crab

      NURSERY ORDER
      Variety     Order  Existing  Wanted
      Honeycrisp      0         3       3
      Gala            3         3       6
      Fuji            3         0       3
      Crab            0         3       0
      Total           6         9      12

      WEAKEST SPOTS
      None to list.

      """,
  }
}

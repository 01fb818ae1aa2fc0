// Rows that the grower gives to a variety.
import server/scenarios { CommandResult }
import ./farms { Farm, warnings }

const gala_and_fuji = "Fuji,Gala\nGala,Fuji\n"

test "a given row gets its variety, and the other row the rest" with scenarios {
  farm = Farm {
    rows: "1,0,0,2,4,Fuji\n2,4,0,2,4,\n",
    varieties: "Gala,4,\nFuji,4,\n",
    pollination: gala_and_fuji,
  }

  expect farm.run("--weakest 0") == CommandResult {
    stdout: """
      Reach: 15 m. Blooms overlap by at least 1 day in each season: early, late.
      Spots: 8 new, 0 existing, 0 empty.
      Whole rows: 2 of the 2 planted.
      Covered: 8 of the 8 that need pollen.

      PLANTING MAP
      Row  1
      1    F F F F
      2    G G G G

      G  Gala
      F  Fuji

      Capitals are new trees, and small letters are existing ones.
      * single pollen tree   ! not covered   . empty spot

      Row  Spots  Trees
      1    1-4    plant 4 Fuji
      2    1-4    plant 4 Gala

      NURSERY ORDER
      Variety  Order  Existing  Wanted
      Gala         4         0       4
      Fuji         4         0       4
      Total        8         0       8

      WEAKEST SPOTS
      None to list.

      """,
  }
}

test "a row is given in any case, and counts toward the wanted trees with the existing ones"
    with scenarios {
  farm = Farm {
    rows: "1,0,0,2,3,\n2,4,0,2,3,\n3,8,0,2,3,gala\n",
    varieties: "Gala,6,\nFuji,3,\n",
    pollination: gala_and_fuji,
    existing: "1,1,Gala\n1,2,Gala\n1,3,Gala\n",
    row_headings: "row,x,y,spacing,spots,Variety",
  }

  expect farm.run("--weakest 0") == CommandResult {
    stdout: """
      Reach: 15 m. Blooms overlap by at least 1 day in each season: early, late.
      Spots: 6 new, 3 existing, 0 empty.
      Whole rows: 3 of the 3 planted.
      Covered: 9 of the 9 that need pollen.

      PLANTING MAP
      Row  1
      1    g g g
      2    F F F
      3    G G G

      G  Gala
      F  Fuji

      Capitals are new trees, and small letters are existing ones.
      * single pollen tree   ! not covered   . empty spot

      Row  Spots  Trees
      1    1-3    keep 3 Gala
      2    1-3    plant 3 Fuji
      3    1-3    plant 3 Gala

      NURSERY ORDER
      Variety  Order  Existing  Wanted
      Gala         3         3       6
      Fuji         3         0       3
      Total        6         3       9

      WEAKEST SPOTS
      None to list.

      """,
  }
}

test "a column of empty cells leaves every row to the program" with scenarios {
  farm = Farm {
    rows: "1,0,0,2,3,\n2,4,0,2,4,\n",
    varieties: "Gala,4,\nFuji,3,\n",
    pollination: gala_and_fuji,
  }

  expect farm.run("--weakest 0") == CommandResult {
    stdout: """
      Reach: 15 m. Blooms overlap by at least 1 day in each season: early, late.
      Spots: 7 new, 0 existing, 0 empty.
      Whole rows: 2 of the 2 planted.
      Covered: 7 of the 7 that need pollen.

      PLANTING MAP
      Row  1
      1    F F F
      2    G G G G

      G  Gala
      F  Fuji

      Capitals are new trees, and small letters are existing ones.
      * single pollen tree   ! not covered   . empty spot

      Row  Spots  Trees
      1    1-3    plant 3 Fuji
      2    1-4    plant 4 Gala

      NURSERY ORDER
      Variety  Order  Existing  Wanted
      Gala         4         0       4
      Fuji         3         0       3
      Total        7         0       7

      WEAKEST SPOTS
      None to list.

      """,
  }
}

test "a row that's given to an unknown variety is refused" with scenarios {
  farm = Farm {
    rows: "1,0,0,2,4,\n2,4,0,2,4,Braeburn\n",
    varieties: "Gala,4,\nFuji,4,\n",
    pollination: gala_and_fuji,
  }

  expect farm.run() == CommandResult {
    exit_code: 2,
    stderr: "orchard: rows.csv, line 3: \"Braeburn\" isn't in varieties.csv\n",
  }
}

test "several rows are given to one variety, and the other variety goes short" with scenarios {
  farm = Farm {
    rows: "1,0,0,2,4,Gala\n2,4,0,2,4,\n3,8,0,2,4,Gala\n",
    varieties: "Gala,8,\nFuji,8,\n",
    pollination: gala_and_fuji,
  }

  expect farm.run("--weakest 0") == CommandResult {
    stdout: """
      Reach: 15 m. Blooms overlap by at least 1 day in each season: early, late.
      Spots: 12 new, 0 existing, 0 empty.
      Whole rows: 3 of the 3 planted.
      Covered: 12 of the 12 that need pollen.

      PLANTING MAP
      Row  1
      1    G G G G
      2    F F F F
      3    G G G G

      G  Gala
      F  Fuji

      Capitals are new trees, and small letters are existing ones.
      * single pollen tree   ! not covered   . empty spot

      Row  Spots  Trees
      1    1-4    plant 4 Gala
      2    1-4    plant 4 Fuji
      3    1-4    plant 4 Gala

      NURSERY ORDER
      Variety  Order  Existing  Wanted
      Gala         8         0       8
      Fuji         4         0       8  4 short
      Total       12         0      16

      WEAKEST SPOTS
      None to list.

      """,
  }
}

test "a given row that no pollen reaches is planted, and reported" with scenarios {
  farm = Farm {
    rows: "1,0,0,2,3,Fuji\n2,4,0,2,3,\n3,40,0,2,2,Gala\n",
    varieties: "Gala,5,\nFuji,3,\n",
    pollination: gala_and_fuji,
  }

  expect farm.run("--weakest 0") == CommandResult {
    exit_code: 1,
    stdout: """
      Reach: 15 m. Blooms overlap by at least 1 day in each season: early, late.
      Spots: 8 new, 0 existing, 0 empty.
      Whole rows: 3 of the 3 planted.
      Covered: 6 of the 8 that need pollen.
      WARNING: no pollen reaches 2 trees.

      PLANTING MAP
      Row  1
      1    F F F
      2    G G G
      3    G!G!

      G  Gala
      F  Fuji

      Capitals are new trees, and small letters are existing ones.
      * single pollen tree   ! not covered   . empty spot

      Row  Spots  Trees
      1    1-3    plant 3 Fuji
      2    1-3    plant 3 Gala
      3    1-2    plant 2 Gala

      NURSERY ORDER
      Variety  Order  Existing  Wanted
      Gala         5         0       5
      Fuji         3         0       3
      Total        8         0       8

      WEAKEST SPOTS
      Not covered:
      Row  Spots  Variety  Why
      3    1-2    Gala     no Fuji within reach

      """,
  }
}

test "a given row's spare spots stay empty, and aren't taken for a lack of pollen" with scenarios {
  farm = Farm {
    rows: "1,0,0,2,6,Fuji\n2,4,0,2,4,\n",
    varieties: "Gala,9,\nFuji,4,\n",
    pollination: gala_and_fuji,
  }

  ran = farm.run()
  expect ran.exit_code == 0
  expect ran.stdout.contains("1    F F F F . .\n2    G G G G\n")
  expect ran.stdout.contains("9  5 short\n")
  expect not ran.stdout.contains("WARNING") and not ran.stdout.contains("extra")
}

test "of the empty spots, the warning counts only those outside the given rows" with scenarios {
  farm = Farm {
    rows: "1,0,0,2,6,Fuji\n2,4,0,2,4,\n3,90,0,2,1,\n",
    varieties: "Gala,9,\nFuji,4,\n",
    pollination: gala_and_fuji,
  }

  ran = farm.run()
  expect ran.exit_code == 1
  expect warnings(ran)
    == ["WARNING: the plan leaves out 1 tree, for lack of pollen in the empty spots."]
}

test "a row that's given to a crab with none wanted gets only the crab that's needed"
    with scenarios {
  farm = Farm {
    rows: "1,0,0,3,3,Gala\n2,4,0,3,3,Crab\n",
    varieties: "Gala,3,\nCrab,0,yes\n",
    pollination: "Crab,Gala\n",
    seasons: ["early"],
  }

  expect farm.run("--reach 5 --weakest 0") == CommandResult {
    stdout: """
      Reach: 5 m. Blooms overlap by at least 1 day in each season: early.
      Spots: 4 new, 0 existing, 2 empty.
      Whole rows: 2 of the 2 planted.
      Covered: 3 of the 3 that need pollen.

      PLANTING MAP
      Row  1
      1    G G G
      2    . C*.

      G  Gala
      C  Crab

      Capitals are new trees, and small letters are existing ones.
      * single pollen tree   ! not covered   . empty spot

      Row  Spots  Trees
      1    1-3    plant 3 Gala
      2    1      leave empty
           2      plant 1 Crab *
           3      leave empty

      NURSERY ORDER
      Variety  Order  Existing  Wanted
      Gala         3         0       3
      Crab         1         0       0  1 extra, for pollen
      Total        4         0       3

      WEAKEST SPOTS
      None to list.

      """,
  }
}

test "a given row's pollen tree stands in another row" with scenarios {
  farm = Farm {
    rows: "1,0,0,2,5,Honeycrisp\n2,3,1,3,3,\n",
    varieties: "Honeycrisp,8,\nCrab,0,yes\n",
    pollination: "Crab,Honeycrisp\n",
  }

  expect farm.run("--reach 5 --weakest 0") == CommandResult {
    stdout: """
      Reach: 5 m. Blooms overlap by at least 1 day in each season: early, late.
      Spots: 8 new, 0 existing, 0 empty.
      Whole rows: 1 of the 2 planted.
      Covered: 7 of the 7 that need pollen.

      PLANTING MAP
      Row  1       5
      1    H H H H H
      2    H C*H

      H  Honeycrisp
      C  Crab

      Capitals are new trees, and small letters are existing ones.
      * single pollen tree   ! not covered   . empty spot

      Row  Spots  Trees
      1    1-5    plant 5 Honeycrisp
      2    1      plant 1 Honeycrisp
           2      plant 1 Crab *
           3      plant 1 Honeycrisp

      NURSERY ORDER
      Variety     Order  Existing  Wanted
      Honeycrisp      7         0       8  1 short
      Crab            1         0       0  1 extra, for pollen
      Total           8         0       8

      WEAKEST SPOTS
      None to list.

      """,
  }
}

test "a given row is filled, and the pollen tree that another row needs is extra" with scenarios {
  farm = Farm {
    rows: "1,0,0,3,3,\n2,100,0,3,3,Gala\n",
    varieties: "Honeycrisp,2,\nGala,3,\n",
    pollination: "Gala,Honeycrisp\nHoneycrisp,Gala\n",
    existing: "1,1,Honeycrisp\n1,3,Honeycrisp\n",
    seasons: ["early"],
  }

  expect farm.run("--weakest 0") == CommandResult {
    exit_code: 1,
    stdout: """
      Reach: 15 m. Blooms overlap by at least 1 day in each season: early.
      Spots: 4 new, 2 existing, 0 empty.
      Whole rows: 1 of the 2 planted.
      Covered: 3 of the 6 that need pollen.
      WARNING: no pollen reaches 3 trees.

      PLANTING MAP
      Row  1
      1    h G*h
      2    G!G!G!

      H  Honeycrisp
      G  Gala

      Capitals are new trees, and small letters are existing ones.
      * single pollen tree   ! not covered   . empty spot

      Row  Spots  Trees
      1    1      keep 1 Honeycrisp
           2      plant 1 Gala *
           3      keep 1 Honeycrisp
      2    1-3    plant 3 Gala

      NURSERY ORDER
      Variety     Order  Existing  Wanted
      Honeycrisp      0         2       2
      Gala            4         0       3  1 extra, for pollen
      Total           4         2       5

      WEAKEST SPOTS
      Not covered:
      Row  Spots  Variety  Why
      2    1-3    Gala     no Honeycrisp within reach

      """,
  }
}

test "a given row gets what its variety lacks, and no more for the extra one elsewhere"
    with scenarios {
  farm = Farm {
    rows: "1,0,0,3,3,\n2,100,0,3,5,Gala\n",
    varieties: "Honeycrisp,2,\nGala,2,\nCrab,0,yes\n",
    pollination: "Crab,Gala\nGala,Honeycrisp\nHoneycrisp,Gala\n",
    existing: "1,1,Honeycrisp\n1,3,Honeycrisp\n2,1,Crab\n",
    seasons: ["early"],
  }

  expect farm.run("--reach 6 --weakest 0") == CommandResult {
    stdout: """
      Reach: 6 m. Blooms overlap by at least 1 day in each season: early.
      Spots: 3 new, 3 existing, 2 empty.
      Whole rows: 0 of the 2 planted.
      Covered: 5 of the 5 that need pollen.

      PLANTING MAP
      Row  1       5
      1    h G*h
      2    c G G . .

      H  Honeycrisp
      G  Gala
      C  Crab

      Capitals are new trees, and small letters are existing ones.
      * single pollen tree   ! not covered   . empty spot

      Row  Spots  Trees
      1    1      keep 1 Honeycrisp
           2      plant 1 Gala *
           3      keep 1 Honeycrisp
      2    1      keep 1 Crab
           2-3    plant 2 Gala
           4-5    leave empty

      NURSERY ORDER
      Variety     Order  Existing  Wanted
      Honeycrisp      0         2       2
      Gala            3         0       2  1 extra, for pollen
      Crab            0         1       0
      Total           3         3       4

      WEAKEST SPOTS
      None to list.

      """,
  }
}

test "a given row gets its backup from the other rows" with scenarios {
  farm = Farm {
    rows: "1,0,0,2,4,Honeycrisp\n2,3,0,2,2,\n",
    varieties: "Honeycrisp,4,\nCrab,0,yes\n",
    pollination: "Crab,Honeycrisp\n",
    bloom: """
      Honeycrisp,early,2024-04-23,2024-05-03
      Crab,early,2024-04-16,2024-05-04
      Honeycrisp,late,2024-05-09,2024-05-19
      Crab,late,2024-05-02,2024-05-20
      """,
  }

  expect farm.run("--reach 5 --weakest 1 --backup tree") == CommandResult {
    exit_code: 1,
    stdout: """
      Reach: 5 m. Blooms overlap by at least 1 day in each season: early, late.
      Spots: 6 new, 0 existing, 0 empty.
      Whole rows: 2 of the 2 planted.
      Covered: 4 of the 4 that need pollen.
      Backed up: 3 of the 4 that need a backup.
      WARNING: no backup for 1 tree.

      PLANTING MAP
      Row  1
      1    H H H H?
      2    C C

      H  Honeycrisp
      C  Crab

      Capitals are new trees, and small letters are existing ones.
      * single pollen tree   ! not covered   . empty spot   ? at risk

      Row  Spots  Trees
      1    1-4    plant 4 Honeycrisp
      2    1-2    plant 2 Crab

      NURSERY ORDER
      Variety     Order  Existing  Wanted
      Honeycrisp      4         0       4
      Crab            2         0       0  2 extra, for pollen
      Total           6         0       4

      WEAKEST SPOTS
      At risk:
      Row  Spots  Variety     Depends on
      1    4      Honeycrisp  Crab, row 2, spot 2

      Covered, with the least to spare:
      Row  Spot  Variety     Donors  Overlap  Nearest
      1       4  Honeycrisp       1  11 days   5.00 m  Crab, row 2, spot 2

      """,
  }
}

test "a given row doesn't give way to backups, and its existing tree counts" with scenarios {
  farm = Farm {
    rows: "1,0,0,3,3,\n2,100,0,3,4,Gala\n",
    varieties: "Honeycrisp,1,,\nGala,3,,none\nCrab,0,yes,\n",
    pollination: "Crab,Gala\nGala,Honeycrisp\nHoneycrisp,Gala\n",
    existing: "1,2,Honeycrisp\n2,1,Crab\n2,2,Gala\n",
    seasons: ["early"],
  }

  expect farm.run("--weakest 0 --backup tree") == CommandResult {
    stdout: """
      Reach: 15 m. Blooms overlap by at least 1 day in each season: early.
      Spots: 4 new, 3 existing, 0 empty.
      Whole rows: 0 of the 2 planted.
      Covered: 6 of the 6 that need pollen.
      Backed up: 1 of the 1 that need a backup.

      PLANTING MAP
      Row  1
      1    G*h G*
      2    c g G G

      H  Honeycrisp
      G  Gala
      C  Crab

      Capitals are new trees, and small letters are existing ones.
      * single pollen tree   ! not covered   . empty spot   ? at risk

      Row  Spots  Trees
      1    1      plant 1 Gala *
           2      keep 1 Honeycrisp
           3      plant 1 Gala *
      2    1      keep 1 Crab
           2      keep 1 Gala
           3-4    plant 2 Gala

      NURSERY ORDER
      Variety     Order  Existing  Wanted
      Honeycrisp      0         1       1
      Gala            4         1       3  2 extra, for pollen
      Crab            0         1       0
      Total           4         3       4

      WEAKEST SPOTS
      None to list.

      """,
  }
}

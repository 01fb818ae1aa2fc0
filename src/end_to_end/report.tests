// What the report shows, and the warnings and exit code that go with it.
import server/scenarios { CommandResult }
import ./farms { Farm, cox_and_gala, warnings }

test "a whole report" with scenarios {
  farm = Farm { ..cox_and_gala, existing: "West,2,Gala\n" }
  expect farm.run("--reach 4.5 --weakest 2") == CommandResult {
    stdout: """
      Reach: 4.5 m. Blooms overlap by at least 1 day in each season: early, late.
      Spots: 5 new, 1 existing, 0 empty.
      Whole rows: 2 of the 2 planted.
      Covered: 6 of the 6 that need pollen.

      PLANTING MAP
      Row   1
      West  G g G
      East  C C C

      C  Cox
      G  Gala

      Capitals are new trees, and small letters are existing ones.
      * single pollen tree   ! not covered   . empty spot

      Row   Spots  Trees
      West  1      plant 1 Gala
            2      keep 1 Gala
            3      plant 1 Gala
      East  1-3    plant 3 Cox

      NURSERY ORDER
      Variety  Order  Existing  Wanted
      Cox          3         0       3
      Gala         2         1       3
      Total        5         1       6

      WEAKEST SPOTS
      Covered, with the least to spare:
      Row   Spot  Variety  Donors  Overlap  Nearest
      West     1  Gala          1   3 days   4.00 m  Cox, row East, spot 1
      West     2  Gala          1   3 days   4.00 m  Cox, row East, spot 2

      """,
  }
}

test "a second panel continues the longer rows, and two names with one initial get two letters"
    with scenarios {
  farm = Farm {
    rows: "1,0,0,2,42\n2,4,0,2,46\n",
    varieties: "Gala,42,\nGolden Delicious,46,\n",
    pollination: "Gala,Golden Delicious\nGolden Delicious,Gala\n",
    existing: "1,1-42,Gala\n",
    bloom: """
      Gala,early,2024-04-20,2024-04-30
      Golden Delicious,early,2024-04-22,2024-05-02
      """,
  }

  expect farm.run("--weakest 0") == CommandResult {
    stdout: """
      Reach: 15 m. Blooms overlap by at least 1 day in each season: early.
      Spots: 46 new, 42 existing, 0 empty.
      Whole rows: 2 of the 2 planted.
      Covered: 88 of the 88 that need pollen.

      PLANTING MAP
      Row  1       5         10        15        20        25        30        35        40
      1    g g g g g g g g g g g g g g g g g g g g g g g g g g g g g g g g g g g g g g g g
      2    D D D D D D D D D D D D D D D D D D D D D D D D D D D D D D D D D D D D D D D D

      Row  41      45
      1    g g
      2    D D D D D D

      G  Gala
      D  Golden Delicious

      Capitals are new trees, and small letters are existing ones.
      * single pollen tree   ! not covered   . empty spot

      Row  Spots  Trees
      1    1-42   keep 42 Gala
      2    1-46   plant 46 Golden Delicious

      NURSERY ORDER
      Variety           Order  Existing  Wanted
      Gala                  0        42      42
      Golden Delicious     46         0      46
      Total                46        42      88

      WEAKEST SPOTS
      None to list.

      """,
  }
}

test "a one-way table leaves the donor uncovered, and the exit code says so" with scenarios {
  ran = Farm { ..cox_and_gala, pollination: "Cox,Gala\n" }.run()
  expect ran.exit_code == 1
  expect ran.stdout.contains("WARNING: no pollen reaches 3 trees.\n")
  expect ran.stdout.contains("C!C!C!\n")
}

test "an uncovered tree's reason names each donor that misses its bloom, and the season"
    with scenarios {
  farm = Farm {
    rows: "1,0,0,3,3\n",
    varieties: "Idared,1,\nGala,1,\nHoneycrisp,1,\n",
    pollination: "Honeycrisp,Gala\nIdared,Gala\n",
    existing: "1,1,Idared\n1,2,Gala\n1,3,Honeycrisp\n",
    bloom: """
      Idared,early,2024-04-16,2024-04-25
      Gala,early,2024-04-20,2024-04-30
      Honeycrisp,early,2024-04-29,2024-05-08
      Idared,late,2024-04-28,2024-05-07
      Gala,late,2024-05-06,2024-05-16
      Honeycrisp,late,2024-05-10,2024-05-19
      """,
  }

  expect farm.run("--overlap 3") == CommandResult {
    exit_code: 1,
    stdout: """
      Reach: 15 m. Blooms overlap by at least 3 days in each season: early, late.
      Spots: 0 new, 3 existing, 0 empty.
      Whole rows: 0 of the 1 planted.
      Covered: 0 of the 3 that need pollen.
      WARNING: no pollen reaches 3 trees.

      PLANTING MAP
      Row  1
      1    i!g!h!

      I  Idared
      G  Gala
      H  Honeycrisp

      Capitals are new trees, and small letters are existing ones.
      * single pollen tree   ! not covered   . empty spot

      Row  Spots  Trees
      1    1      keep 1 Idared
           2      keep 1 Gala
           3      keep 1 Honeycrisp

      NURSERY ORDER
      Variety     Order  Existing  Wanted
      Idared          0         1       1
      Gala            0         1       1
      Honeycrisp      0         1       1
      Total           0         3       3

      WEAKEST SPOTS
      Not covered:
      Row  Spots  Variety     Why
      1    1      Idared      pollination.csv lists no donor for it
      1    2      Gala        too little bloom overlap with Idared in late, Honeycrisp in early
      1    3      Honeycrisp  pollination.csv lists no donor for it

      """,
  }
}

test "a donor that gets no pollen itself is ordered for the trees that need it, and reported"
    with scenarios {
  farm = Farm {
    rows: "1,0,0,3,3\n",
    varieties: "Bramley,2,\nCox,0,\n",
    pollination: "Cox,Bramley\n",
    existing: "1,1,Bramley\n1,3,Bramley\n",
    seasons: ["early"],
  }

  expect farm.run("--weakest 0") == CommandResult {
    exit_code: 1,
    stdout: """
      Reach: 15 m. Blooms overlap by at least 1 day in each season: early.
      Spots: 1 new, 2 existing, 0 empty.
      Whole rows: 0 of the 1 planted.
      Covered: 2 of the 3 that need pollen.
      WARNING: no pollen reaches 1 tree.

      PLANTING MAP
      Row  1
      1    b C!b

      B  Bramley
      C  Cox

      Capitals are new trees, and small letters are existing ones.
      * single pollen tree   ! not covered   . empty spot

      Row  Spots  Trees
      1    1      keep 1 Bramley
           2      plant 1 Cox *
           3      keep 1 Bramley

      NURSERY ORDER
      Variety  Order  Existing  Wanted
      Bramley      0         2       2
      Cox          1         0       0  1 extra, for pollen
      Total        1         2       2

      WEAKEST SPOTS
      Not covered:
      Row  Spots  Variety  Why
      1    2      Cox      pollination.csv lists no donor for it

      """,
  }
}

test "trees that there's no room for aren't blamed on pollen" with scenarios {
  farm = Farm {
    ..cox_and_gala,
    rows: "West,0,0,3,3\nEast,4,0,3,3\nGate,90,0,3,1\n",
    varieties: "Cox,50\nGala,50\n",
  }

  ran = farm.run()
  expect ran.exit_code == 1
  expect warnings(ran)
    == ["WARNING: the plan leaves out 1 tree, for lack of pollen in the empty spots."]
}

test "each wanted variety that the plan has none of is named, and the exit code says so"
    with scenarios {
  farm = Farm {
    rows: "1,0,0,3,2,\n",
    varieties: "Gala,2,\nFuji,1,\nMalus,0,yes\nBramley,1,\nCrab,0,yes\n",
    pollination: "Crab,Bramley\nCrab,Fuji\nCrab,Gala\n",
    existing: "1,1,Gala\n",
    seasons: ["early"],
  }

  expect farm.run("--weakest 0") == CommandResult {
    exit_code: 1,
    stdout: """
      Reach: 15 m. Blooms overlap by at least 1 day in each season: early.
      Spots: 1 new, 1 existing, 0 empty.
      Whole rows: 0 of the 1 planted.
      Covered: 1 of the 1 that need pollen.
      WARNING: the plan has no Fuji.
      WARNING: the plan has no Bramley.

      PLANTING MAP
      Row  1
      1    g C*

      G  Gala
      F  Fuji
      M  Malus
      B  Bramley
      C  Crab

      Capitals are new trees, and small letters are existing ones.
      * single pollen tree   ! not covered   . empty spot

      Row  Spots  Trees
      1    1      keep 1 Gala
           2      plant 1 Crab *

      NURSERY ORDER
      Variety  Order  Existing  Wanted
      Gala         0         1       2  1 short
      Fuji         0         0       1  1 short
      Malus        0         0       0
      Bramley      0         0       1  1 short
      Crab         1         0       0  1 extra, for pollen
      Total        1         1       4

      WEAKEST SPOTS
      None to list.

      """,
  }
}

test "the warning of a missing variety comes after the others" with scenarios {
  farm = Farm {
    rows: "1,0,0,3,2,\n2,100,0,3,1,\n",
    varieties: "Fuji,1,\nGala,1,\nCrab,0,yes\n",
    pollination: "Crab,Fuji\nCrab,Gala\n",
    existing: "1,1,Gala\n1,2,Crab\n",
    seasons: ["early"],
  }

  expect farm.run("--weakest 0 --backup tree") == CommandResult {
    exit_code: 1,
    stdout: """
      Reach: 15 m. Blooms overlap by at least 1 day in each season: early.
      Spots: 0 new, 2 existing, 1 empty.
      Whole rows: 0 of the 1 planted.
      Covered: 1 of the 1 that need pollen.
      Backed up: 0 of the 1 that need a backup.
      WARNING: the plan leaves out 1 tree, for lack of pollen in the empty spots.
      WARNING: no backup for 1 tree.
      WARNING: the plan has no Fuji.

      PLANTING MAP
      Row  1
      1    g?c
      2    .

      F  Fuji
      G  Gala
      C  Crab

      Capitals are new trees, and small letters are existing ones.
      * single pollen tree   ! not covered   . empty spot   ? at risk

      Row  Spots  Trees
      1    1      keep 1 Gala
           2      keep 1 Crab
      2    1      leave empty

      NURSERY ORDER
      Variety  Order  Existing  Wanted
      Fuji         0         0       1  1 short
      Gala         0         1       1
      Crab         0         1       0
      Total        0         2       2

      WEAKEST SPOTS
      At risk:
      Row  Spots  Variety  Depends on
      1    1      Gala     Crab, row 1, spot 2

      """,
  }
}

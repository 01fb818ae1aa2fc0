// The command line's options, apart from --backup.
import server/scenarios { CommandResult }
import ./farms { Farm, cox_and_gala }

test "--overlap is held against the worst season" with scenarios {
  expect cox_and_gala.run("--overlap 3").exit_code == 0
  expect cox_and_gala.run("--overlap 4").exit_code == 1
}

test "--reach takes in a donor exactly that far away, and not one a centimetre further"
    with scenarios {
  farm = Farm {
    rows: "East,3,4,3,1\nWest,-3,4.01,3,1\nMiddle,0,0,3,1\n",
    varieties: "Gala,2,\nCrab,0,yes\n",
    pollination: "Crab,Gala\n",
    existing: "East,1,Gala\nWest,1,Gala\nMiddle,1,Crab\n",
    bloom: """
      Gala,early,2024-04-20,2024-04-30
      Crab,early,2024-04-20,2024-04-30
      """,
  }

  expect farm.run("--reach 5") == CommandResult {
    exit_code: 1,
    stdout: """
      Reach: 5 m. Blooms overlap by at least 1 day in each season: early.
      Spots: 0 new, 3 existing, 0 empty.
      Whole rows: 3 of the 3 planted.
      Covered: 1 of the 2 that need pollen.
      WARNING: no pollen reaches 1 tree.

      PLANTING MAP
      Row     1
      West    g!
      Middle  c
      East    g

      G  Gala
      C  Crab

      Capitals are new trees, and small letters are existing ones.
      * single pollen tree   ! not covered   . empty spot

      Row     Spots  Trees
      West    1      keep 1 Gala
      Middle  1      keep 1 Crab
      East    1      keep 1 Gala

      NURSERY ORDER
      Variety  Order  Existing  Wanted
      Gala         0         2       2
      Crab         0         1       0
      Total        0         3       2

      WEAKEST SPOTS
      Not covered:
      Row   Spots  Variety  Why
      West  1      Gala     no Crab within reach

      Covered, with the least to spare:
      Row   Spot  Variety  Donors  Overlap  Nearest
      East     1  Gala          1  11 days   5.00 m  Crab, row Middle, spot 1

      """,
  }
}

test "the defaults are a reach of 15 m, an overlap of 1 day and the 10 weakest trees"
    with scenarios {
  farm = Farm { ..cox_and_gala, rows: "West,0,0,3,6\nEast,4,0,3,6\n", varieties: "Cox,6\nGala,6\n" }
  expect farm.run() == farm.run("--reach 15 --overlap 1 --weakest 10")
  expect farm.run() != farm.run("--weakest 11")
}

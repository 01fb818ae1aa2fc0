// Who gives way in a full orchard, for want of room or to a pollen tree.
import server/scenarios { CommandResult }
import ./farms { Farm }

test "too little room is shared in proportion, and that's no warning" with scenarios {
  farm = Farm {
    rows: "1,0,0,3,2\n2,4,0,3,4\n",
    varieties: "Gala,8,\nFuji,4,\n",
    pollination: "Fuji,Gala\nGala,Fuji\n",
    seasons: ["early"],
  }

  expect farm.run("--weakest 0") == CommandResult {
    stdout: """
      Reach: 15 m. Blooms overlap by at least 1 day in each season: early.
      Spots: 6 new, 0 existing, 0 empty.
      Whole rows: 2 of the 2 planted.
      Covered: 6 of the 6 that need pollen.

      PLANTING MAP
      Row  1
      1    F F
      2    G G G G

      G  Gala
      F  Fuji

      Capitals are new trees, and small letters are existing ones.
      * single pollen tree   ! not covered   . empty spot

      Row  Spots  Trees
      1    1-2    plant 2 Fuji
      2    1-4    plant 4 Gala

      NURSERY ORDER
      Variety  Order  Existing  Wanted
      Gala         4         0       8  4 short
      Fuji         2         0       4  2 short
      Total        6         0      12

      WEAKEST SPOTS
      None to list.

      """,
  }
}

test "a pollen tree displaces a tree of the larger variety, and not the only Fuji" with scenarios {
  farm = Farm {
    rows: "1,0,0,3,2,\n2,4,0,3,1,\n3,8,0,3,1,\n",
    varieties: "Gala,3,\nFuji,1,\nCrab,0,yes\n",
    pollination: "Crab,Fuji\nCrab,Gala\n",
    seasons: ["early"],
  }

  expect farm.run("--reach 6 --weakest 0") == CommandResult {
    stdout: """
      Reach: 6 m. Blooms overlap by at least 1 day in each season: early.
      Spots: 4 new, 0 existing, 0 empty.
      Whole rows: 3 of the 3 planted.
      Covered: 3 of the 3 that need pollen.

      PLANTING MAP
      Row  1
      1    G G
      2    C*
      3    F

      G  Gala
      F  Fuji
      C  Crab

      Capitals are new trees, and small letters are existing ones.
      * single pollen tree   ! not covered   . empty spot

      Row  Spots  Trees
      1    1-2    plant 2 Gala
      2    1      plant 1 Crab *
      3    1      plant 1 Fuji

      NURSERY ORDER
      Variety  Order  Existing  Wanted
      Gala         2         0       3  1 short
      Fuji         1         0       1
      Crab         1         0       0  1 extra, for pollen
      Total        4         0       4

      WEAKEST SPOTS
      None to list.

      """,
  }
}

test "a backup doesn't displace the only Fuji, though it's at risk" with scenarios {
  farm = Farm {
    rows: "1,0,0,3,4,\n2,4,0,3,1,\n",
    varieties: "Gala,3,\nFuji,1,\nCrab,0,yes\nMalus,0,yes\n",
    pollination: "Crab,Fuji\nCrab,Gala\nMalus,Gala\n",
    existing: "1,3,Crab\n",
    seasons: ["early"],
  }

  expect farm.run("--reach 6 --weakest 0 --backup variety") == CommandResult {
    exit_code: 1,
    stdout: """
      Reach: 6 m. Blooms overlap by at least 1 day in each season: early.
      Spots: 4 new, 1 existing, 0 empty.
      Whole rows: 1 of the 2 planted.
      Covered: 3 of the 3 that need pollen.
      Backed up: 2 of the 3 that need a backup.
      WARNING: no backup for 1 tree.

      PLANTING MAP
      Row  1
      1    G G c F?
      2    M*

      G  Gala
      F  Fuji
      C  Crab
      M  Malus

      Capitals are new trees, and small letters are existing ones.
      * single pollen tree   ! not covered   . empty spot   ? at risk

      Row  Spots  Trees
      1    1-2    plant 2 Gala
           3      keep 1 Crab
           4      plant 1 Fuji
      2    1      plant 1 Malus *

      NURSERY ORDER
      Variety  Order  Existing  Wanted
      Gala         2         0       3  1 short
      Fuji         1         0       1
      Crab         0         1       0
      Malus        1         0       0  1 extra, for pollen
      Total        4         1       4

      WEAKEST SPOTS
      At risk:
      Row  Spots  Variety  Depends on
      1    4      Fuji     Crab, the only variety that suits it

      """,
  }
}

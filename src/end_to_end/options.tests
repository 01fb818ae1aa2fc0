// The command line's options, apart from --backup.
import server/scenarios
import ./farms { Farm, cox_and_gala }

test "--overlap is held against the worst season" with scenarios {
  expect cox_and_gala.run("--overlap 3").exit_code == 0
  expect cox_and_gala.run("--overlap 4").exit_code == 1
}

test "the defaults are a reach of 15 m, an overlap of 1 day and the 10 weakest trees"
    with scenarios {
  farm = Farm { ..cox_and_gala, rows: "West,0,0,3,6\nEast,4,0,3,6\n", varieties: "Cox,6\nGala,6\n" }
  expect farm.run() == farm.run("--reach 15 --overlap 1 --weakest 10")
  expect farm.run() != farm.run("--weakest 11")
}

#!/bin/sh
# existing.csv is optional, but trees that the grower did list must never be taken for no trees.
set -eu

example=$(dirname "$0")/../example
"$PROGRAM" "$example" > expected

# Sets up a farm whose existing trees are in trees.csv, runs a command in it, and then the program.
run_after() {
  echo "$1"
  rm -rf farm
  cp -R "$example" farm
  (cd farm && mv existing.csv trees.csv && eval "$1")
  status=0
  "$PROGRAM" farm > report || status=$?
}

is_read() {
  run_after "$1"
  [ $status -eq 0 ] && cmp report expected
}

is_refused() {
  run_after "$1"
  [ $status -eq 2 ] && [ ! -s report ]
}

for name in existing.csv Existing.csv EXISTING.CSV; do
  is_read "mv trees.csv $name"
  is_read "ln -s trees.csv $name"
  is_refused "ln -s moved.csv $name"
  is_refused "ln -s moved/trees.csv $name"
  is_refused "ln -s ../moved.csv $name"
  is_refused "ln -s $name $name"
  is_refused "mkdir $name"
done

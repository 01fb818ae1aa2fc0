#!/bin/sh
# existing.csv is optional, but trees that the grower did list must never be taken for no trees.
set -eu

example=$(dirname "$0")/../example
"$PROGRAM" "$example" > expected

# Sets up a farm whose existing trees are in trees.csv, runs a command in it, and then the program.
run_after() {
  echo "$1"
  rm -rf farm
  cp -R "$example" farm
  (cd farm && mv existing.csv trees.csv && eval "$1")
  status=0
  "$PROGRAM" farm > report 2> complaint || status=$?
}

is_read() {
  run_after "$1"
  [ $status -eq 0 ] && cmp report expected
}

is_refused() {
  run_after "$1"
  [ $status -eq 2 ] && [ ! -s report ]
}

for name in existing.csv Existing.csv EXISTING.CSV; do
  is_read "mv trees.csv $name"
  is_read "ln -s trees.csv $name"
  is_refused "ln -s moved.csv $name"
  is_refused "ln -s moved/trees.csv $name"
  is_refused "ln -s ../moved.csv $name"
  is_refused "ln -s $name $name"
  is_refused "mkdir $name"
done

# Anything else that begins with "existing" is pointed out, unless existing.csv is there too.
for make in "cp trees.csv" "ln -s trees.csv" "ln -s moved.csv" touch mkdir mkfifo; do
  is_refused "$make Existing.xlsx"
  grep -F '"Existing.xlsx"' complaint
  is_read "$make Existing.xlsx && mv trees.csv existing.csv"
done

# A name needn't be UTF-8, and still takes its place in byte order: 0x80, then é, then 0xff.
low=$(printf 'existing\200') high=$(printf 'existing\377')
if touch "$low"; then
  is_refused "touch $high existingé $low"
  grep -F '"existing\x{80}"' complaint
  is_refused "touch $high existingé"
  grep -F '"existingé"' complaint
fi

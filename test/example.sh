#!/bin/sh
# The README's excerpts are what the program prints for the example.
set -eu

project=$(dirname "$0")/..
"$PROGRAM" "$project/example" > report
sed -n '/^    PLANTING MAP/,/^    Total/s/^    //p' "$project/README.md" > excerpt
[ -s excerpt ]
if grep -vxFf report excerpt; then
  echo "those lines of the README aren't in the report"
  exit 1
fi

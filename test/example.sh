#!/bin/sh
# The README's commands run as shown, and its excerpts are what the program prints for the example.
set -eu

project=$(dirname "$0")/..
cp -R "$project/example" example
sed -n 's|^    tmp/orchard ||p' "$project/README.md" > commands
[ -s commands ]
while read -r arguments; do
  # Exit code 1 is a plan with a warning.
  "$PROGRAM" $arguments > report || [ $? -eq 1 ]
  grep -q '^NURSERY ORDER' report
done < commands

"$PROGRAM" example > report
sed -n '/^    Reach:/,/^    Total/s/^    //p' "$project/README.md" > excerpt
[ -s excerpt ]
if grep -vxFf report excerpt; then
  echo "those lines of the README aren't in the report"
  exit 1
fi

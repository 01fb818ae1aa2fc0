#!/bin/sh
# Gives the largest orchard that's allowed a backup of each kind. It takes a few minutes, so the gate
# doesn't run it. Run it in an empty folder, with PROGRAM set to the built program.
set -eu

mkdir farm
awk 'BEGIN {
  print "row,x,y,spacing,spots"
  for (row = 0; row < 2000; row++) print row + 1 "," row * 4 ",0,2,500"
}' > farm/rows.csv
printf 'variety,wanted,pollen_only\nGala,1000000,\nCrab,0,yes\nDolgo,0,yes\n' > farm/varieties.csv
printf 'donor,pollinates\nCrab,Gala\nDolgo,Gala\n' > farm/pollination.csv
cat > farm/bloom.csv <<END
variety,season,first,last
Gala,early,2024-04-22,2024-05-02
Crab,early,2024-04-12,2024-04-30
Dolgo,early,2024-04-13,2024-04-23
END

for backup in tree variety; do
  # It only exits with 0 if every tree is covered, and none is at risk.
  "$PROGRAM" farm --backup $backup > report
  grep -q '^Spots: 1000000 new, 0 existing, 0 empty' report

  # That's twice what test/largest.sh allows with no backup.
  crabs=$(awk '/for pollen/ { total += $2 } END { print total }' report)
  echo "--backup $backup: $crabs crab apples"
  [ "$crabs" -le 36000 ]
done

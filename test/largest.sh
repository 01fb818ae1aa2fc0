#!/bin/sh
# Lays out the largest orchard that's allowed: one variety, with crab apples for its pollen.
set -eu

mkdir farm
awk 'BEGIN {
  print "row,x,y,spacing,spots"
  for (row = 0; row < 2000; row++) print row + 1 "," row * 4 ",0,2,500"
}' > farm/rows.csv
printf 'variety,wanted,pollen_only\nGala,1000000,\nCrab,0,yes\n' > farm/varieties.csv
printf 'donor,pollinates\nCrab,Gala\n' > farm/pollination.csv
cat > farm/bloom.csv <<END
variety,season,first,last
Gala,early,2024-04-22,2024-05-02
Crab,early,2024-04-12,2024-04-30
END

# It only exits with 0 if every tree is covered.
"$PROGRAM" farm > report
grep -q '^Spots: 1000000 new, 0 existing, 0 empty' report

# A crab reaches about 88 spots, so no layout does with much under 11,400.
crabs=$(awk '$1 == "Crab" && /for pollen/ { print $2 }' report)
echo "$crabs crab apples"
[ "$crabs" -le 18000 ]

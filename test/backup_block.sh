#!/bin/sh
# With two suitable crabs, a solid block of 2,000 spots has no tree at risk, and at most 40 crabs.
set -eu

mkdir farm
awk 'BEGIN {
  print "row,x,y,spacing,spots"
  for (row = 0; row < 20; row++) print row + 1 "," row * 3.5 ",0,1,100"
}' > farm/rows.csv
printf 'donor,pollinates\nCrab,Honeycrisp\nSnowdrift,Honeycrisp\n' > farm/pollination.csv
cat > farm/bloom.csv <<END
variety,season,first,last
Honeycrisp,early,2024-04-22,2024-05-02
Crab,early,2024-04-15,2024-04-29
Snowdrift,early,2024-04-21,2024-05-03
END

for wanted in 2000 1985; do
  printf 'variety,wanted,pollen_only\nHoneycrisp,%s,\nCrab,0,yes\nSnowdrift,0,yes\n' $wanted \
    > farm/varieties.csv
  for backup in tree variety; do
    # It only exits with 0 if every tree is covered, and none is at risk.
    "$PROGRAM" farm --backup $backup > report
    grep -q '^Spots: 2000 new, 0 existing, 0 empty' report
    crabs=$(awk '/for pollen/ { total += $2 } END { print total }' report)
    echo "$wanted wanted, --backup $backup: $crabs crab apples"
    [ "$crabs" -le 40 ]
    grep -q "^Backed up: $((2000 - crabs)) of the $((2000 - crabs)) " report
  done
done

#!/bin/sh
# Lays out the largest orchard that's allowed, with three fifths of its rows given to Gala. They have
# spots to spare, and the Gala that the Fuji in the other rows need for pollen are extra.
set -eu

mkdir farm
awk 'BEGIN {
  print "row,x,y,spacing,spots,variety"
  for (row = 0; row < 2000; row++) print row + 1 "," row * 4 ",0,2,500," (row < 1200 ? "Gala" : "")
}' > farm/rows.csv
printf 'variety,wanted,pollen_only\nGala,300000,yes\nFuji,400000,\n' > farm/varieties.csv
printf 'donor,pollinates\nGala,Fuji\n' > farm/pollination.csv
cat > farm/bloom.csv <<END
variety,season,first,last
Gala,early,2024-04-22,2024-05-02
Fuji,early,2024-04-23,2024-05-03
END

# It only exits with 0 if every tree is covered, and the spare spots aren't blamed on pollen.
"$PROGRAM" farm > report
grep -Eq '^Gala +30[0-9]{4} +0 +300000 +[0-9]+ extra, for pollen$' report

# In the planting list, a row's name is only on its first line.
awk '/^Row +Spots +Trees/ { is_list = 1; next }
  /^$/ { is_list = 0 }
  is_list && /^[0-9]/ { row = $1 }
  is_list && / Fuji/ { if (row <= 1200) is_misplaced = 1; else is_planted = 1 }
  is_list && / Gala/ && row <= 1200 { sub(/.*plant /, ""); held += $1 }
  END { exit is_misplaced || !is_planted || held < 300000 }' report

#!/bin/sh
# In a full block, only one crab suits Cox. Gala's backups mustn't displace the Cox for being at risk.
set -eu

mkdir farm
awk 'BEGIN {
  print "row,x,y,spacing,spots"
  for (row = 0; row < 20; row++) print row + 1 "," row * 5 ",0,3,50"
}' > farm/rows.csv
printf 'variety,wanted,pollen_only\nGala,950,\nCox,50,\nCrab,0,yes\nMalus,0,yes\n' > farm/varieties.csv
printf 'donor,pollinates\nCrab,Gala; Cox\nMalus,Gala\n' > farm/pollination.csv
echo variety,season,first,last > farm/bloom.csv
printf '%s,early,2024-04-20,2024-04-30\n' Gala Cox Crab Malus >> farm/bloom.csv

"$PROGRAM" farm > report
grep -Eq '^Cox +50 +0 +50$' report

status=0
"$PROGRAM" farm --backup variety > report || status=$?
cox=$(awk '$1 == "Cox" { print $2 }' report)
echo "$cox Cox, and exit code $status"
[ "$cox" -ge 40 ]
[ "$status" -eq 1 ]
[ "$(grep WARNING report)" = "WARNING: no backup for $cox trees." ]

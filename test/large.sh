#!/bin/sh
# Charts half a million readings, of which the last 400,000 are one shift that a change cuts in two.
set -eu

awk 'BEGIN {
  print "time,value"
  for (i = 0; i < 500000; i++) {
    value = i < 100000 ? 501 - 2 * (i % 2) : 502
    printf "2027-01-%02dT%02d:%02d:%02d,%d\n", 1 + i / 86400, i / 3600 % 24, i / 60 % 60, i % 60, value
  }
}' > readings.csv

"$PROGRAM" readings.csv --baseline 2027-01-01..2027-01-01 --change 2027-01-04 > out
grep -q '^2 warnings$' out
grep -q '^  159,200 points in a row are above the center$' out
grep -q '^2. Value: sustained shift up, began at 2027-01-04T00:00:00$' out
[ "$(grep -c '^  line ' out)" = 400000 ]

# The last 20 seconds get just their own rows, but the shift that they're in is listed whole.
"$PROGRAM" readings.csv --baseline 2027-01-01..2027-01-01 --change 2027-01-04 \
  --since 2027-01-06T18:53 > out
[ "$(grep -c '^2027-' out)" = 40 ]
grep -q '^1. Value: sustained shift up, began at 2027-01-04T00:00:00$' out
[ "$(grep -c '^  line ' out)" = 240800 ]

# A reader that stops early, as head does, ends the command quietly.
{ "$PROGRAM" readings.csv --baseline 2027-01-01..2027-01-01 2> err || echo $? > code; } | head -n 1 > out
[ "$(cat code)" = 141 ]
[ ! -s err ]

# A day has 15 defects, so a second, clean day expects exactly 15, however its 0.1s add up in binary.
awk 'BEGIN {
  print "time,defects,inspected"
  for (i = 0; i < 57600; i++) {
    defects = i < 28800 && i % 1920 == 1919
    printf "2027-01-%02dT%02d:%02d:%02d,%d,0.1\n", 1 + i / 28800, i / 1200 % 24, i / 20 % 60, i % 20 * 3, defects
  }
}' > counts.csv

"$PROGRAM" counts.csv --baseline 2027-01-01..2027-01-01 > out
[ "$(grep 'in a row' out)" = '  28,800 points in a row are below the center' ]
sed '$d' counts.csv | "$PROGRAM" - --baseline 2027-01-01..2027-01-01 > out
grep -q '^15 warnings$' out

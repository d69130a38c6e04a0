#!/bin/sh
# Charts half a million readings, of which the last 400,000 are one shift that a change cuts in two.
set -eu

awk 'BEGIN {
  print "time,value"
  for (i = 0; i < 500000; i++) {
    value = i < 100000 ? 501 - 2 * (i % 2) : 502
    printf "2027-01-%02dT%02d:%02d:%02d,%d\n", 1 + i / 86400, i / 3600 % 24, i / 60 % 60, i % 60, value
  }
}' > readings.csv

"$PROGRAM" readings.csv --baseline 2027-01-01..2027-01-01 --change 2027-01-04 > out
grep -q '^2 warnings$' out
grep -q '^  159,200 points in a row are above the center$' out
grep -q '^2. Value: sustained shift up, began at 2027-01-04T00:00:00$' out
[ "$(grep -c '^  line ' out)" = 400000 ]

# A reader that stops early, as head does, ends the command quietly.
{ "$PROGRAM" readings.csv --baseline 2027-01-01..2027-01-01 2> err || echo $? > code; } | head -n 1 > out
[ "$(cat code)" = 141 ]
[ ! -s err ]

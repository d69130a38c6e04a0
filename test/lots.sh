#!/bin/sh
# Charts 60,000 readings in 3,000 lots, each with a name. A run takes a second or two, and the time
# limit leaves room for a slow machine.
set -eu

when='function when(i) {
  return sprintf("2027-01-01T%02d:%02d:%02d", i / 3600, i / 60 % 60, i % 60)
}'

awk "$when"' BEGIN {
  print "time,value"
  for (i = 0; i < 60000; i++) printf "%s,%d\n", when(i), 10 + i % 2
}' > readings.csv

# The argument is awk that prints the options for one `lot`.
chart() {
  options=$(awk "$when BEGIN { for (lot = 0; lot < 3000; lot++) { $1 } }")
  timeout 20 "$PROGRAM" readings.csv $options > out
}

chart '
  print "--baseline lot" lot "=" when(20 * lot) ".." when(20 * lot + 19)
  print "--change lot" lot "=" when(20 * lot)'
[ "$(grep -c '^Value: center 10.50, limits 7.84 to 13.16$' out)" = 3000 ]
[ "$(grep -c '^Process change: ' out)" = 3000 ]
[ "$(grep -c '^2027-' out)" = 120000 ]
grep -q '^No warnings$' out

# It's as quick if the lots come back, in any order and among plain changes, and most aren't judged.
chart '
  print "--baseline lot" lot "=" (lot % 10 ? "none" : "2027-01-01..2027-01-01")
  print "--change lot" lot "=" when(10 * lot)
  print "--change lot" lot "=" when(59990 - 10 * lot)
  print "--change " when(10 * lot + 5)'
[ "$(grep -c '^Process change: ' out)" = 900 ]
grep -q '^No warnings (54,000 samples not judged)$' out

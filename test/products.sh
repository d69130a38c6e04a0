#!/bin/sh
# Charts 100,000 readings of 20 products, which take turns in 1,000 batches of 100. The last product
# isn't judged, and each batch of the third ends with a light pack once the baseline is over.
set -eu

when='function when(i) {
  return sprintf("2027-01-%02dT%02d:%02d:%02d", 1 + i / 86400, i / 3600 % 24, i / 60 % 60, i % 60)
}'

awk "$when"' BEGIN {
  print "time,value"
  for (i = 0; i < 100000; i++) {
    product = int(i / 100) % 20
    is_light = product == 2 && i >= 86400 && i % 100 == 99
    printf "%s,%s\n", when(i), 100 * (product + 1) + (is_light ? -2.2 : i % 2)
  }
}' > readings.csv

options=$(awk "$when"' BEGIN {
  for (product = 0; product < 19; product++) print "--baseline p" product "=2027-01-01..2027-01-01"
  print "--baseline p19=none"
  for (batch = 999; batch >= 0; batch--) print "--change p" batch % 20 "=" when(100 * batch)
}')

"$PROGRAM" readings.csv $options > out
[ "$(grep -c '^== p' out)" = 20 ]
[ "$(grep -c '^Process change: ' out)" = 950 ]
[ "$(grep -c '^2027-' out)" = 190000 ]
grep -q '^Not judged: 5,000 readings in 5,000 samples$' out
grep -q '^6 warnings (5,000 samples not judged)$' out
[ "$(grep -c '^[1-6]\. p2: Value: low outlier' out)" = 6 ]

# From 03:20 on there's one batch each of the last 16 products.
"$PROGRAM" readings.csv $options --since 2027-01-02T03:20 > out
[ "$(grep -c '^No samples to show$' out)" = 4 ]
[ "$(grep -c '^Process change: ' out)" = 15 ]
[ "$(grep -c '^2027-' out)" = 3000 ]
grep -q '^No warnings (100 samples not judged)$' out

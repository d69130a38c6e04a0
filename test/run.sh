#!/bin/sh
# Runs the built program, $PROGRAM, on the README's examples.
set -eu
example="$(dirname "$0")/../examples/fill-weights"

"$PROGRAM" "$example.csv" --baseline 2027-01-04T06:00..2027-01-04T10:45 --change 2027-01-04T14:10 > out
diff "$example.txt" out

"$PROGRAM" "$example.csv" --baseline 2027-01-04T06:00..2027-01-04T10:45 --change 2027-01-04T14:10 \
  --since 2027-01-04T14:00 > out
diff "$(dirname "$example")/handover.txt" out

changeover="$(dirname "$0")/../examples/changeover"
"$PROGRAM" "$changeover.csv" \
  --baseline 500g=2027-01-05T06:00..2027-01-05T09:10 \
  --baseline 750g=2027-01-05T09:40..2027-01-05T12:50 \
  --change 750g=2027-01-05T09:35 --change 500g=2027-01-05T13:35 > out
diff "$changeover.txt" out

code=0
"$PROGRAM" - --baseline 2027-01-04T06:00..2027-01-04T10:30 < "$example.csv" > out 2> err || code=$?
[ "$code" = 1 ]
[ ! -s out ]
grep -q 'too few readings' err

# A chart that couldn't be written mustn't pass for a whole one.
if [ -c /dev/full ]; then
  code=0
  "$PROGRAM" "$example.csv" --baseline 2027-01-04..2027-01-04 > /dev/full 2> err || code=$?
  [ "$code" = 3 ]
  grep -q 'the output is incomplete' err
fi

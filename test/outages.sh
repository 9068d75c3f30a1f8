#!/bin/sh
# Has the built program, $PROGRAM, list the outages of up to 20 of 2,000 stations at 10,000 fault
# points, all of which are at risk.
set -eu

# The stations are on a parabola, and each fault point is 19 above one of them. So it's outside the
# chord from u stations before that one to v after it just when u * v > 19.
awk 'BEGIN { print "name,x,y"; for (x = 0; x < 2000; x++) print "S" x "," x "," x * x }' > stations.csv
awk 'BEGIN {
  print "name,x,y"
  for (f = 0; f < 10; f++) for (x = 500; x < 1500; x++) print "F" f "," x "," x * x + 19
}' > faults.csv

# These are the pairs u, v in which neither could be less, in the report's order.
awk 'BEGIN {
  count = split("5 4  4 5  7 3  3 7  10 2  2 10  20 1  1 20", pairs)
  for (f = 0; f < 10; f++) for (x = 500; x < 1500; x++) for (i = 1; i < count; i += 2) {
    line = ""
    for (s = x - pairs[i] + 1; s < x + pairs[i + 1]; s++) line = line ", S" s
    print substr(line, 3)
  }
}' > expected

timeout 60 "$PROGRAM" stations.csv --faults faults.csv --failures 20 > out \
  || { echo "no report within a minute"; exit 1; }
sed -nE 's/^ .* (at risk +|or )S/S/p' out | cmp - expected

# Every point has the same depth, but other outages than its neighbors, so each is its own stretch.
timeout 60 "$PROGRAM" stations.csv --faults faults.csv --failures 20 --stretches > out \
  || { echo "no report by stretches within a minute"; exit 1; }
sed -nE 's/^ .* (at risk +|or )S/S/p' out | cmp - expected

#!/bin/sh
# Has the built program, $PROGRAM, draw maps of 490,000 markers. Each takes a few seconds, but would
# take minutes if the work grew with the square of that number.
set -eu

printf 'name,x,y\nA,0,0\nB,700,0\nC,700,700\nD,0,700\n' > stations.csv
printf 'name,x,y\nMain,350,350\n' > fault.csv

awk 'BEGIN {
  print "name,x,y"
  for (x = 0; x < 700; x++) for (y = 0; y < 700; y++) print "P" x "_" y "," x "," y
}' > grid.csv

expect_quick_map() {
  timeout 60 "$PROGRAM" stations.csv "$@" --map /dev/null > /dev/null \
    || { echo "$*: no map within a minute"; exit 1; }
}

expect_quick_map --faults fault.csv --sites grid.csv

# The same points, all in one pixel.
printf 'name,x,y\nFar,1e6,1e6\n' > far.csv
expect_quick_map --faults far.csv --sites grid.csv

# As a fault each, and then as one fault.
expect_quick_map --faults grid.csv
sed 's/^P[^,]*/Main/' grid.csv > long.csv
expect_quick_map --faults long.csv

# Here names have room, but nearly every place is as near to another fault: along two faults on one
# line, and at the ends of many that are side by side.
awk 'BEGIN {
  print "name,x,y"
  for (i = 0; i < 245000; i++) printf "A,%.4f,300\nB,%.4f,300\n", i / 350, i / 350
}' > twins.csv
expect_quick_map --faults twins.csv
awk 'BEGIN {
  print "name,x,y"
  for (i = 0; i < 245000; i++) printf "P%d,%.3f,100\nP%d,%.3f,500\n", i, i / 1000, i, i / 1000 + 400
}' > parallel.csv
expect_quick_map --faults parallel.csv

# With just one far station, that whole fault is outside, and so is one stretch.
timeout 60 "$PROGRAM" far.csv --faults long.csv --stretches > out \
  || { echo "no report by stretches within a minute"; exit 1; }
grep -qE '^ +1-490000 +0 +0 +699 +699 +0 +outside ' out || { tail -n 3 out; exit 1; }

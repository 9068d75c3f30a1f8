#!/bin/sh
# Runs the built program, $PROGRAM, on a network far larger than a region's: 2,025 stations on a
# grid, so that a great many line up, with 10,000 fault points and 10,000 sites.
set -eu

awk 'BEGIN {
  print "name,x,y"
  for (x = -22; x <= 22; x++) for (y = -22; y <= 22; y++) print "S" x "_" y "," x "e7," y "e7"
}' > stations.csv

# One fault point is at the center, and just one is outside the grid.
awk 'BEGIN {
  print "name,x,y\nCenter,0,0\nOffshore,999999999.999999999,0"
  for (i = 0; i < 9998; i++) print "F" int(i / 100) "," (i % 100 - 50) * 4 "e6," (int(i / 100) - 50) * 4 "e6"
}' > faults.csv

# Only the last site is beyond that point, by the smallest step that a coordinate can take.
awk 'BEGIN {
  print "name,x,y"
  for (i = 0; i < 9999; i++) print "N" i "," (i % 100 - 50) * 9 "e6," (int(i / 100) - 50) * 9 "e6"
  print "Buoy,1e9,0"
}' > sites.csv

"$PROGRAM" stations.csv --faults faults.csv --sites sites.csv -k 3 --map map.svg > out

expect_line() {
  grep -qE -- "$1" out || { echo "no line of the report matches '$1'"; exit 1; }
}

# The center has its own station, and one of each of the 1,012 opposite pairs.
expect_line '^Fault Center: depth 1013, safe$'
expect_line '^ +1013 +1012 +0 +a point$'
expect_line '^Fault Offshore: depth 0, outside$'
expect_line '^ +1 +Buoy +1000000000 +0 +1 +1 '
expect_line '^ +10000 +N'
test "$(grep -c '<title>Depth ' map.svg)" = 1013

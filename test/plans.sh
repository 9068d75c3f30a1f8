#!/bin/sh
# Has the built program, $PROGRAM, make plans for large networks.
set -eu
. "$(dirname "$0")/plan_helpers.sh"

# Takes the numbers of stations, fault points and sites. The fault points are on a ring around the
# stations, and only the four far sites can surround them all.
write_network() {
  awk -v n="$1" 'BEGIN {
    print "name,x,y"
    for (i = 0; i < n; i++) printf "S%d,%.3f,%.3f\n", i, 900 * i / n * cos(i), 900 * i / n * sin(i)
  }' > stations.csv
  awk -v n="$2" 'BEGIN {
    print "name,x,y"
    for (i = 0; i < n; i++) printf "Ring,%.3f,%.3f\n", 1000 * cos(i), 1000 * sin(i)
  }' > faults.csv
  awk -v n="$3" 'BEGIN {
    print "name,x,y"
    for (i = 4; i < n; i++) printf "Near%d,%.3f,%.3f\n", i, 950 * cos(i), 950 * sin(i)
    print "Far1,1001,1001\nFar2,-1001,1001\nFar3,-1001,-1001\nFar4,1001,-1001"
  }' > sites.csv
}

# Every set of up to four sites is tried.
write_network 120 1000 60
make_plan 10 60
expect_line '^Plan: [0-9]+ new stations, perhaps not the best of up to 10$'
for site in Far1 Far2 Far3 Far4; do expect_line "^ +[0-9]+ +$site "; done
expect_line '^ +Ring +0 +1 +safe +0 +0$'

# The sites are added one at a time.
write_network 2000 10000 10000
make_plan 5 180
expect_line '^Plan: [45] new stations, perhaps not the best of up to 5$'
for step in 1 2 3 4; do expect_line "^ +$step +Far"; done
expect_line '^ +Ring +0 +1 +safe +0 +0$'

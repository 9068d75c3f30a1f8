#!/bin/sh
# Has the built program, $PROGRAM, make plans for large networks whose stations ring the fault.
set -eu
. "$(dirname "$0")/plan_helpers.sh"

# Takes the number of places and the radius.
ring() {
  awk -v n="$1" -v r="$2" 'BEGIN {
    print "name,x,y"
    for (i = 0; i < n; i++) printf "P%d,%.3f,%.3f\n", i, r * cos(i), r * sin(i)
  }'
}

# Takes the numbers of stations, fault points and sites. The points are about as weak on all sides.
write_ringed_fault() {
  ring "$1" 1000 > stations.csv
  awk -v n="$2" 'BEGIN {
    print "name,x,y"
    for (i = 0; i < n; i++) printf "F,%.3f,30\n", 200 * i / n - 100
  }' > faults.csv
  ring "$3" 1500 > sites.csv
}

expect_steps() {
  step=0
  for site in "$@"; do
    step=$((step + 1))
    expect_line "^ +$step +$site "
  done
}

# From a short list of sites, nearly a million sets are tried. The plan with more time to spare
# goes first, while the other scripts are still using the cores.
write_ringed_fault 2000 10000 42
make_plan 5 120
expect_line '^Plan: 5 new stations, the best of up to 5$'
expect_steps P33 P8 P27 P2 P14

write_ringed_fault 120 1000 20
make_plan 20 60
expect_line '^Plan: 19 new stations, perhaps not the best of up to 20$'
expect_steps P8 P15 P14 P9 P7 P4 P1 P17 P13 P2 P0 P3 P6 P10 P12 P16 P18 P11 P19

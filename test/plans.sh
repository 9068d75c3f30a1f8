#!/bin/sh
# Has the built program, $PROGRAM, make plans for large networks.
set -eu

# Takes the numbers of stations, fault points and sites. The fault points are on a ring around the
# stations, and only the four far sites can surround them all.
write_network() {
  awk -v n="$1" 'BEGIN {
    print "name,x,y"
    for (i = 0; i < n; i++) printf "S%d,%.3f,%.3f\n", i, 900 * i / n * cos(i), 900 * i / n * sin(i)
  }' > stations.csv
  awk -v n="$2" 'BEGIN {
    print "name,x,y"
    for (i = 0; i < n; i++) printf "Ring,%.3f,%.3f\n", 1000 * cos(i), 1000 * sin(i)
  }' > faults.csv
  awk -v n="$3" 'BEGIN {
    print "name,x,y"
    for (i = 4; i < n; i++) printf "Near%d,%.3f,%.3f\n", i, 950 * cos(i), 950 * sin(i)
    print "Far1,1001,1001\nFar2,-1001,1001\nFar3,-1001,-1001\nFar4,1001,-1001"
  }' > sites.csv
}

# Takes the limit on sites, and then on seconds, which allows for a slow or busy machine.
make_plan() {
  timeout "$2" "$PROGRAM" stations.csv --faults faults.csv --sites sites.csv -k 0 --build "$1" > out \
    || { echo "--build $1: no plan within $2 seconds"; exit 1; }
  sed -n '/^Plan: /,$p' out > plan
}

expect_line() {
  grep -qE -- "$1" plan || { echo "no line matches '$1' in: $(cat plan)"; exit 1; }
}

# Every set of up to four sites is tried.
write_network 120 1000 60
make_plan 10 60
expect_line '^Plan: [0-9]+ new stations, perhaps not the best of up to 10$'
for site in Far1 Far2 Far3 Far4; do expect_line "^ +[0-9]+ +$site "; done
expect_line '^ +Ring +0 +1 +safe +0 +0$'

# The sites are added one at a time.
write_network 2000 10000 10000
make_plan 5 180
expect_line '^Plan: [45] new stations, perhaps not the best of up to 5$'
for step in 1 2 3 4; do expect_line "^ +$step +Far"; done
expect_line '^ +Ring +0 +1 +safe +0 +0$'

# Takes the number of places and the radius.
ring() {
  awk -v n="$1" -v r="$2" 'BEGIN {
    print "name,x,y"
    for (i = 0; i < n; i++) printf "P%d,%.3f,%.3f\n", i, r * cos(i), r * sin(i)
  }'
}

# Like write_network, but the stations ring the fault, so its points are about as weak on all sides.
write_ringed_fault() {
  ring "$1" 1000 > stations.csv
  awk -v n="$2" 'BEGIN {
    print "name,x,y"
    for (i = 0; i < n; i++) printf "F,%.3f,30\n", 200 * i / n - 100
  }' > faults.csv
  ring "$3" 1500 > sites.csv
}

expect_steps() {
  step=0
  for site in "$@"; do
    step=$((step + 1))
    expect_line "^ +$step +$site "
  done
}

# From a short list of sites, nearly a million sets are tried.
write_ringed_fault 120 1000 20
make_plan 20 60
expect_line '^Plan: 19 new stations, perhaps not the best of up to 20$'
expect_steps P8 P15 P14 P9 P7 P4 P1 P17 P13 P2 P0 P3 P6 P10 P12 P16 P18 P11 P19

write_ringed_fault 2000 10000 42
make_plan 5 120
expect_line '^Plan: 5 new stations, the best of up to 5$'
expect_steps P33 P8 P27 P2 P14

#!/bin/sh
# Tests the output and exit codes of the built program, $PROGRAM. It runs in an empty folder.
set -eu

# Runs a command, saves what it prints in the files out and err, and checks its exit code.
expect_exit() {
  expected_code=$1
  shift
  code=0
  "$@" > out 2> err || code=$?
  if [ "$code" != "$expected_code" ]; then
    echo "$*: expected exit code $expected_code, but got $code: $(cat err)"
    exit 1
  fi
}

expect_text() {
  grep -qF -- "$2" "$1" || { echo "expected '$2' in $1, but got: $(cat "$1")"; exit 1; }
}

printf 'name,x,y\nA,0,0\nB,4,0\nC,4,4\nD,0,4\n' > stations.csv
printf 'name,x,y\nMain,2,2\nMain,3.5,2\n' > faults.csv
expect_exit 0 "$PROGRAM" stations.csv --faults faults.csv
expect_text out 'Fault Main: depth 1, at risk'

expect_exit 2 "$PROGRAM" missing
expect_text err 'no such file or folder'

ln -s loop loop
expect_exit 3 "$PROGRAM" stations.csv --map loop
expect_text err "couldn't save the map"

expect_exit 0 "$PROGRAM" --help
expect_text out usage

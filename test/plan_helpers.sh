# What the scripts that make plans share.

# Takes the limit on sites, and then on seconds, which allows for a slow or busy machine.
make_plan() {
  timeout "$2" "$PROGRAM" stations.csv --faults faults.csv --sites sites.csv -k 0 --build "$1" > out \
    || { echo "--build $1: no plan within $2 seconds"; exit 1; }
  sed -n '/^Plan: /,$p' out > plan
}

expect_line() {
  grep -qE -- "$1" plan || { echo "no line matches '$1' in: $(cat plan)"; exit 1; }
}

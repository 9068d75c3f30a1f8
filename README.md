# Seismic Network Surround Map

`surround` maps the ground that stays surrounded by stations when some of them fail, names the outages that would expose each fault, and ranks sites for a new station.

A point's **depth** is the fewest stations on one side of any line through it, counting those on the line. A point of depth 3 stays in the hull of the working stations whichever two fail, and some three would leave it outside.

## Running it

    stet release -o out/surround
    out/surround example/stations.csv --faults example/faults.csv --sites example/sites.csv \
      --failures 2 --map out/map.svg

Only the stations are required, though `--sites` needs `--faults`. `--failures` (or `-k`) is 1 by default.

Each input is a CSV file with the columns `name`, `x` and `y`. A fault has a row for each of its points, in order along it, all with its name. Coordinates are on a flat map, in any one unit, such as UTM meters. They run from -1e9 to 1e9, with up to 9 decimal places.

The report lists the nested regions, and the corners of the **safe ground**, which stays surrounded after that many failures. Then come the faults and the sites. The example's ends with:

    Fault Coast: depth 0, outside
      Point    x   y  Depth  Standing  Exposed by losing
          1   88  24      1  at risk   DUN
          2  102  44      1  at risk   DUN
                                       or ELK
          3  116  54      0  outside   (already exposed)

    New sites (today the worst depth is 0, at 1 fault point)
      Rank  Site          x    y  Worst depth  Points at worst  Points deepened
         1  Lighthouse  128   46            1                3                4
         2  Quarry       -5   70            0                1                3
         3  Island      135   10            0                1                3
         4  Summit       30  105            0                1                3
         5  Airfield     70   32            0                1                0

A point is **at risk** if that many failures can expose it. The smallest outages are listed for each such point, and for each fault's shallowest points even when they're safe. On the map, hover over a marker or a region to see its details.

The exit code is 0 whatever the report finds, 2 for a bad option or input, and 3 if the map or the report couldn't be written.

On four cores, 2,000 stations with 10,000 fault points and 10,000 sites take about 7 seconds. Time and memory grow with about the square of the number of stations: 10,000 take half a minute and 1 GB.

## What's proved

For every network, in the terms that src/terms.stet defines:
- A point's depth is exact, even when stations line up or share a position.
- Each outage that's found has as many stations as the depth, and leaves its point outside the hull of the rest. At least one is found.
- Every site is ranked once, its worst depth is what the shallowest fault point would really have, and no site comes above one with a greater worst depth.

These are about the answers that the program gives. That it always gives one, and doesn't crash, is only tested.

## What's only tested

- That no smaller outage exposes a point, and that none of the same size is missed. The tests try every set of stations in small, crowded networks.
- The regions, which are compared with the proved depth at every place where lines through stations cross.
- The order of sites that have the same worst depth, and the ranking's last two columns.
- Reading the files, gathering points into faults, choosing the points whose outages are listed, and writing the answers and names into the report and the map.

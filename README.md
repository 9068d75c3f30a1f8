# Seismic Network Surround Map

`surround` maps the ground that stays surrounded by stations when some of them fail, names the outages that would expose each fault, ranks sites for a new station, and plans several together.

A point's **depth** is the fewest stations on one side of any line through it, counting those on the line. A point of depth 3 stays in the hull of the working stations whichever two fail, and some three would leave it outside.

## Running it

    stet release -o out/surround
    out/surround example/stations.csv --faults example/faults.csv --sites example/sites.csv \
      --failures 2 --map out/map.svg

Only the stations are required, though `--sites` and `--stretches` need `--faults`, and `--build` needs `--sites`. `--failures` (or `-k`) is 1 by default.

Each input is a CSV file with the columns `name`, `x` and `y`. A fault has a row for each of its points, in order along it, all with its name. Coordinates are on a flat map, in any one unit, such as UTM meters. They run from -1e9 to 1e9, with up to 9 decimal places. Project longitudes and latitudes first: the program would take them as flat, which is badly wrong across the 180th meridian.

Other columns are ignored, with one limit. A quoted note may run over several lines, but the file is refused if one of them reads as a row, as `cost $1,250,000` does. That can't be told from a row that a stray quote would hide, so reword the note or put it on one line.

The report lists the nested regions, and the corners of the **safe ground**, which stays surrounded after that many failures. Then come the faults and the sites. The example's ends with:

    Fault Coast: depth 0, outside
      Point    x   y  Depth  Standing  Exposed by losing
          1   88  24      1  at risk   DUN
                                       or BRK, CDR
          2  102  44      1  at risk   DUN
                                       or ELK
          3  116  54      0  outside   (already exposed)

    New sites (today the worst depth is 0, at 1 fault point)
      Rank  Site          x    y  Worst depth  Points at worst  Points deepened
         1  Lighthouse  128   46            1                3                4
         2  Quarry       -5   70            0                1                3
         3  Island      135   10            0                1                3
         4  Summit       30  105            0                1                3
         5  Airfield     70   32            0                1                0

A point is **at risk** if that many failures can expose it. Each such point lists every outage of at most that many stations that exposes it and has no station to spare: if any one of them came back, the point would be surrounded again. So Coast's first point lists `DUN` and `BRK, CDR`, but not `CDR, DUN`, and backup power for DUN alone wouldn't cover it. Outages with fewer stations come first, and those of one size follow the order of the stations file. A safe fault's shallowest points list just their smallest outages, and other safe points list none.

On the map, hover over a marker or a region to see its details. Fault points that are close together make a band in the colors of their standings. A name is only written where it can't be taken for that of another fault, or of another station or site, and is left off if there's no such place.

The exit code is 0 whatever the report finds, 2 for a bad option or input, and 3 if the map or the report couldn't be written.

On four cores, 2,000 stations with 10,000 fault points and 10,000 sites take about 7 seconds. Time and memory grow with about the square of the number of stations: 10,000 take half a minute and 1 GB. With `--failures 20`, 2,000 stations and 10,000 fault points that are all at risk take up to 10 seconds. The report grows quickly with the failures, and is held in memory: if all 2,000 may fail, a typical point inside the network adds over 2 MB to it, and needs 11 MB.

A large clustered network can make a very long report even with one failure, since a safe fault's smallest outages are never cut short. With 2,000 stations in five clusters, one safe fault of 10,000 points can take 260 MB. `--stretches` shortens that to 67 KB.

## Reporting faults by stretches

`--stretches` shows a fault's neighboring points together where they have the same depth and list the same outages. If the example's Coast had six points, its table with `--failures 2 --stretches` might be:

    Fault Coast: depth 0, outside
      Points  From x  From y  To x  To y  Depth  Standing  Exposed by losing
         1-3      86      23    90    25      1  at risk   DUN
                                                           or BRK, CDR
           4     102      44   102    44      1  at risk   DUN
                                                           or ELK
         5-6     116      54   120    60      0  outside   (already exposed)

`Points` gives the numbers of a stretch's first and last points, and `From` and `To` give their coordinates. A row is true of every point in its stretch. So point 4 has its own row, though it's as deep as the first three: losing ELK exposes it and not them. A row says nothing of the ground between the points.

Neighbors are points that follow each other in one fault, even if other faults' rows lie between them in the file. A stretch never wraps from a fault's last point to its first. The rest of the report still counts points, the map still draws each one, and a run takes no longer.

## Planning several stations

`--build N` plans at most N of the sites together, and perhaps none. With `--failures 2 --build 3`, the example's report goes on:

    Plan: 3 new stations, the best of up to 3
      Step  Site          x   y  Worst depth  Points at worst  Points not safe
         1  Lighthouse  128  46            1                3                7
         2  Quarry       -5  70            1                1                7
         3  Island      135  10            1                1                5

    Faults with the plan
      Fault  Depth today  Depth  Standing  Points outside  Points at risk
      Basin            2      2  at risk                0               1
      Ridge            1      2  at risk                0               3
      Coast            0      1  at risk                0               1

One set of sites is better than another by, in order:
1. a greater worst depth among the fault points;
2. fewer fault points at that depth;
3. fewer fault points that aren't safe;
4. fewer sites;
5. its best-ranked site standing higher in today's ranking, then its second best, and so on.

The steps are the order of building. Each is the remaining planned site that makes the best set with those before it, and its figures include them. New stations can fail like any other. The map highlights the planned sites in place of the best one, and their hover details add their step. All else in the report and the map describes today's network.

**The limit.** The plan is exactly the best if there are at most 1,000,000 sets of 1 to N sites. That covers any N with up to 19 sites, 5 of 42, 4 of 70, 3 of 181 or 2 of 1,413. Past the limit, it starts from the best set for the largest number within it, and keeps adding the best one site until it has N or no one site makes it better. Its title then ends `perhaps not the best of up to N`.

The time grows with the sets that are tried, so fewer sites can take longer. It also grows with the fault points that aren't safe or could become the worst. On four cores:

| Stations | Fault points | Sites | `--build` | Seconds |
|-|-|-|-|-|
| 120 | 1,000 | 60 | 10 | up to 2 |
| 120 | 1,000 | 20 | 20 | 3 to 15 |
| 2,000 | 10,000 | 42 | 5 | 15 to 20, or about 60 if nearly all the points could be the worst |
| 2,000 | 10,000 | 10,000 | 5 | 20 to 45 |

Those include networks whose stations ring the fault.

## What's proved

For every network, even when stations line up or share a position, in the terms that src/terms.stet defines:
- **Depth** is exact. A point stays surrounded whenever fewer stations than its depth fail, and some outage of just that size exposes it.
- **Outages.** Each listed outage exposes its point, by leaving it outside the hull of the other stations. It has no station to spare, is listed once, and keeps its stations in the file's order.
- **No outage is missed.** Any loss of up to `--failures` stations that exposes a point includes all of some outage that's listed for it. If a safe point lists outages, they're all of its smallest ones, and no others.
- **Regions.** There's one for each depth that any ground has. Its corners, before they're rounded, enclose all the ground of that depth or more, and no other ground. Each corner is then rounded to the nearest 9 decimal places.
- **The safe ground,** before that rounding, has every point that stays surrounded after the given number of failures, and no other. There's none only when no ground is deep enough.
- **Faults.** Each row appears once, in order, in the one fault of its name, with its true depth. A fault's depth is that of its shallowest point. The points that aren't safe have their outages listed, a safe fault's shallowest points have their smallest ones, and the rest have none.
- **Standing.** A point's depth counts as safe just when no outage of the given size exposes it, and as outside just when it's exposed already.
- **Stretches.** Every point of a fault is in just one stretch, in order. The stretch has that point's true depth, and just the outages that the point would list alone. A stretch only ends where the depth or the list of outages changes, or the fault ends.
- **Sites.** Every site is ranked once, its worst depth is what the shallowest fault point would really have, and no site comes above one with a greater worst depth.
- **The plan** has at most N sites, each once. Each step's figures are what the network would really have with the steps so far built, and each fault's depth and counts are what it would have with them all.
- **The best plan.** When a plan is called the best, no set of at most N sites is better by rules 1 to 4 under "Planning several stations". By those rules, raising N never gives a worse plan, even past the limit of 1,000,000 sets. But past that limit, a plan needn't be close to the best: it can be empty though two sites together would make every fault safe.

The proofs cover working out the answers, in src/study.stet and src/stretches.stet. They don't cover reading the files, or writing the answers into the report and the map, with their names and numbers. That the program always gives an answer, and doesn't crash, is only tested too. The proofs rely on Stet's own libraries, such as those for sorting, big numbers and parallel work.

## What's only tested

- **Reading the files:** that no row is skipped and no coordinate is rounded.
- **The regions' outlines:** that the corners go counterclockwise with none to spare, and the areas. Corners are compared with exact fractions in small networks, both on a grid and scattered. In larger networks that span the whole range of coordinates, the depth is measured on both sides of every edge.
- **Order and ties:** the order of the faults, the order of a point's outages (which lets neighbors with the same ones join), the order of sites that have the same worst depth, and the ranking's last two columns.
- **The rest of the plan:** that it's called the best just when it's within the limit, which sites it has past the limit, the fifth rule, and the order of its steps. These are compared with a plain planner under smaller limits, and the limit of 1,000,000 has fixed examples.
- **The report.** For small generated networks, every line on faults, stretches, sites and the plan is compared with a plain model, and the safe ground's corners with the proved ones. Runs with and without `--stretches` are compared, to check that it changes nothing else in the report or the map. The headline and the table of regions have only fixed examples.
- **The map.** For small generated networks, it's read back by its own grid and legend: where each region, fault and marker is, the depth, standing or rank that it shows, which sites are marked as best or planned, their steps, that no other site covers them, and that nothing milder covers a fault point that isn't safe. On crowded generated maps, each fault point is checked to show its standing's color, unless a marker that belongs above it covers it.
- **Names on the map.** On those crowded maps, each name is measured in a wide font and a narrow one, to check that it's no nearer to another of its kind. A fault must be named if there's a place at a side or corner of any of its points. Names are also checked for overlaps. The viewer chooses the font, so the room for a name is an estimate, and a rougher one outside ASCII.
- **The command:** its options, its exit codes, and saving the map whole and never over an input.

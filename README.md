# Seismic Network Surround Map

An earthquake is located from the times at which its waves reach the recording stations. If the stations are all on one side of it, a more distant earthquake that began earlier gives nearly the same times, so its location is uncertain. With stations all around it, the times pin it down. But stations fail, and a fault that's surrounded today may not be during an outage.

`surround` is a command for the people who run a regional network. It maps the ground that stays surrounded when some stations fail, names the outages that would expose each fault, ranks sites for a new station, and plans several together.

A point is **surrounded** if it's in the hull of the working stations, which is the shape that a rubber band would make around them. Otherwise it's **exposed**. A point's **depth** is the fewest stations on one side of any line through it, counting those on the line. That's also how many stations must fail to expose it: a point of depth 3 stays surrounded whichever two fail, but some three would expose it.

## Running it

The stations, the points along the faults and the possible new sites each go in a CSV file with the columns `name`, `x` and `y`. The folder example/ has all three. Its stations.csv begins:

    name,x,y
    ALD,10,20
    BRK,40,5
    CDR,75,10

A fault has a row for each of its points, in order along it, all with its name. The example's faults.csv ends:

    Coast,88,24
    Coast,102,44
    Coast,116,54

From the top of the project, build the program, and ask what happens if any two stations fail:

    stet release -o out/surround
    out/surround example/stations.csv --faults example/faults.csv --sites example/sites.csv \
      --failures 2 --map out/map.svg

That saves a map in out/map.svg, which a browser can show, and prints this report:

    14 stations. Ground of depth 3 or more stays surrounded after any 2 failures.

    Nested regions
      Depth  Failures survived   Area  Shape
          1                  0  6,725  8 corners
          2                  1  3,863  8 corners
          3                  2  1,388  10 corners
          4                  3  1,003  8 corners
          5                  4  179.2  6 corners
          6                  5  3.075  3 corners

    Safe ground: 10 corners
      x             y
      55.307692308  24.769230769
      64.15         25.7
      84.459459459  43.108108108
      85            45
      85            53.636363636
      71.79245283   69.245283019
      62.777777778  70.24691358
      62.5          70
      35            45
      55            25

    Fault Basin: depth 2, at risk
      Point   x   y  Depth  Standing  Exposed by losing
          1  42  30      2  at risk   ALD, BRK
          2  52  44      4  safe
          3  66  54      4  safe
          4  76  68      2  at risk   ELK, FOX

    Fault Ridge: depth 1, at risk
      Point   x   y  Depth  Standing  Exposed by losing
          1  20  54      1  at risk   ALD
                                      or HAW
          2  28  64      1  at risk   HAW
          3  44  78      2  at risk   ALD, HAW
                                      or FOX, GAP
                                      or GAP, HAW

    Fault Coast: depth 0, outside
      Point    x   y  Depth  Standing  Exposed by losing
          1   88  24      1  at risk   DUN
                                       or BRK, CDR
          2  102  44      1  at risk   DUN
                                       or ELK
          3  116  54      0  outside   (already exposed)

    New sites (today the worst depth is 0, at 1 fault point)
      Rank  Site          x    y  Worst depth  Points at worst  Points deepened
         1  Lighthouse  128   46            1                3                4
         2  Quarry       -5   70            0                1                3
         3  Island      135   10            0                1                3
         4  Summit       30  105            0                1                3
         5  Airfield     70   32            0                1                0

Only the stations are required, though `--sites` and `--stretches` need `--faults`, and `--build` needs `--sites`. `--failures` (or `-k`) is 1 by default. The exit code is 0 whatever the report finds, 2 for a bad option or input, and 3 if the map or the report couldn't be written.

## Reading the report and the map

**The regions** come first. Each is all the ground of its depth or more. The **safe ground** is the region that stays surrounded after the given number of failures, and the report lists its corners to the nearest 9 decimal places.

**Each fault** has the depth of its shallowest point. A point's standing is **outside** if it's exposed already, **at risk** if that many failures can expose it, and otherwise **safe**.

A point that's at risk lists every outage of at most that many stations that exposes it and has no station to spare: if any one of them came back, the point would be surrounded again. So Coast's first point lists `DUN` and `BRK, CDR`, but not `CDR, DUN`, and backup power for DUN alone wouldn't cover it. Outages with fewer stations come first. Those of one size follow the order of the stations file, and so do the names within each. A safe fault's shallowest points list all their smallest outages and no larger ones, and other safe points list none.

**Each site** is judged alone, as the only new station. The best is the one that leaves the worst fault point deepest. Ties go to the site that leaves fewer fault points at that depth, then to the one that deepens more of them, and then to the one that's earlier in the file.

**On the map,** hover over a marker or a region to see its details. The best site is highlighted. Fault points that are close together make a band in the colors of their standings. A name is only written where it can't be taken for that of another fault, or of another station or site, and is left off if there's no such place.

The map is saved whole or not at all, and never over an input. Don't redirect the report to the map's own file, since nothing checks for that.

## Reporting faults by stretches

`--stretches` shows a fault's neighboring points together where they have the same depth and list the same outages. The file example/coast.csv traces Coast in six points:

    out/surround example/stations.csv --faults example/coast.csv --failures 2 --stretches

That report ends with:

    Fault Coast: depth 0, outside
      Points  From x  From y  To x  To y  Depth  Standing  Exposed by losing
         1-3      86      23    90    25      1  at risk   DUN
                                                           or BRK, CDR
           4     102      44   102    44      1  at risk   DUN
                                                           or ELK
         5-6     116      54   120    60      0  outside   (already exposed)

`Points` gives the numbers of a stretch's first and last points, and `From` and `To` give their coordinates. A row is true of every point in its stretch. So point 4 has its own row, though it's as deep as the first three: losing ELK exposes it and not them. A row says nothing of the ground between the points.

Neighbors are points that follow each other in one fault, even if other faults' rows lie between them in the file. A stretch never wraps from a fault's last point to its first. The rest of the report still counts points, the map still draws each one, and a run takes no longer.

## Planning several stations

`--build N` plans at most N of the sites together, and perhaps none:

    out/surround example/stations.csv --faults example/faults.csv --sites example/sites.csv \
      --failures 2 --build 3

After the ranking, that report goes on:

    Plan: 3 new stations, the best of up to 3
      Step  Site          x   y  Worst depth  Points at worst  Points not safe
         1  Lighthouse  128  46            1                3                7
         2  Quarry       -5  70            1                1                7
         3  Island      135  10            1                1                5

    Faults with the plan
      Fault  Depth today  Depth  Standing  Points outside  Points at risk
      Basin            2      2  at risk                0               1
      Ridge            1      2  at risk                0               3
      Coast            0      1  at risk                0               1

One set of sites is better than another by, in order:
1. a greater worst depth among the fault points;
2. fewer fault points at that depth;
3. fewer fault points that aren't safe;
4. fewer sites;
5. its best-ranked site standing higher in today's ranking, then its second best, and so on.

The steps are the order of building. Each is the remaining planned site that makes the best set with those before it, and its figures include them. New stations can fail like any other. The map highlights the planned sites in place of the best one, and their hover details add their step. All else in the report and the map describes today's network.

**The limit.** The plan is exactly the best if there are at most 1,000,000 sets of 1 to N sites. That covers any N with up to 19 sites, 5 of 42, 4 of 70, 3 of 181 or 2 of 1,413. Past the limit, it starts from the best set for the largest number within it, and keeps adding the best one site until it has N or no one site makes it better. Its title then ends `perhaps not the best of up to N`.

## What the input files may hold

Coordinates are on a flat map, in any one unit, such as UTM meters. They run from -1e9 to 1e9, with up to 9 decimal places, and a file with any other coordinate is refused. Project longitudes and latitudes first: the program would take them as flat, which is badly wrong across the 180th meridian.

The columns may be in any order, their headings may be in any case, and other columns are ignored. A fault's rows needn't be next to each other, and the last row needs no line ending. There are no comments, so the row `#4,0,1` is a place named `#4`.

A quoted note in another column may run over several lines, but the file is refused if one of them reads as a row with its own x and y, as `cost $1,250,000` does. That can't be told from a row that a stray quote or a ditto mark would hide, so reword the note or put it on one line.

## Time and memory

On four cores, 2,000 stations with 10,000 fault points and 10,000 sites take about 7 seconds. Time and memory grow with about the square of the number of stations: 10,000 take half a minute and 1 GB. With `--failures 20`, 2,000 stations and 10,000 fault points that are all at risk take up to 10 seconds. The report grows quickly with the failures, and is held in memory: if all 2,000 may fail, a typical point inside the network adds over 2 MB to it, and needs 11 MB.

A large clustered network can make a very long report even with one failure, since a safe fault's smallest outages are never cut short. With 2,000 stations in five clusters, one safe fault of 10,000 points can take 260 MB. `--stretches` shortens that to 67 KB.

A plan's time grows with the sets that are tried, so fewer sites can take longer. It also grows with the fault points that aren't safe or could become the worst. On four cores:

| Stations | Fault points | Sites | `--build` | Seconds |
|-|-|-|-|-|
| 120 | 1,000 | 60 | 10 | up to 2 |
| 120 | 1,000 | 20 | 20 | 3 to 15 |
| 2,000 | 10,000 | 42 | 5 | 15 to 20, or about 60 if nearly all the points could be the worst |
| 2,000 | 10,000 | 10,000 | 5 | 20 to 45 |

Those include networks whose stations ring the fault.

## What's proved

Stet's prover has checked these rules for every network, even when stations line up or share a position. The terms that they use are defined in src/terms.stet.
- **Depth** is exact. A point stays surrounded whenever fewer stations than its depth fail, and some outage of just that size exposes it.
- **Outages.** Each listed outage exposes its point, by leaving it outside the hull of the other stations. It has no station to spare, is listed once, and keeps its stations in the file's order.
- **No outage is missed.** Any loss of up to `--failures` stations that exposes a point includes all of some outage that's listed for it. If a safe point lists outages, they're all of its smallest ones, and no others.
- **Regions.** There's one for each depth that any ground has. Its corners, before they're rounded, enclose all the ground of that depth or more, and no other ground. Each corner is then rounded to the nearest 9 decimal places.
- **The safe ground,** before that rounding, has every point that stays surrounded after the given number of failures, and no other. There's none only when no ground is deep enough.
- **Faults.** Each row appears once, in order, in the one fault of its name, with its true depth. A fault's depth is that of its shallowest point. The points that aren't safe have their outages listed, a safe fault's shallowest points have their smallest ones, and the rest have none.
- **Standing.** A point's depth counts as safe just when no outage of the given size exposes it, and as outside just when it's exposed already.
- **Stretches.** Every point of a fault is in just one stretch, in order. The stretch has that point's true depth, and just the outages that the point would list alone. A stretch only ends where the depth or the list of outages changes, or the fault ends.
- **Sites.** Every site is ranked once, its worst depth is what the shallowest fault point would really have, and no site comes above one with a greater worst depth.
- **The plan** has at most N sites, each once. Each step's figures are what the network would really have with the steps so far built, and each fault's depth and counts are what it would have with them all.
- **The best plan.** When a plan is called the best, no set of at most N sites is better by rules 1 to 4 under "Planning several stations". By those rules, raising N never gives a worse plan, even past the limit of 1,000,000 sets. But past that limit, a plan needn't be close to the best: it can be empty though two sites together would make every fault safe.

The proofs cover working out the answers, in src/study.stet and src/stretches.stet. They don't cover reading the files, or writing the answers into the report and the map, with their names and numbers. That the program always gives an answer, and doesn't crash, is only tested too. The proofs rely on Stet's own libraries, such as those for sorting, big numbers and parallel work.

## What's only tested

These are checked on fixed examples and generated inputs, and aren't proved. A plain model, below, is a slow and simple version of the rules that's kept with the tests.
- **Reading the files.** Tests check that no row is skipped and no coordinate is rounded.
- **The regions' outlines.** Tests check the areas, and that the corners go counterclockwise with none to spare. In small networks, both on a grid and scattered, the corners are compared with exact fractions. In larger networks that span the whole range of coordinates, the depth is measured on both sides of every edge.
- **Order and ties.** The order of the faults, of a point's outages and of sites with the same worst depth is compared with a plain model. So are the ranking's last two columns. Stretches rely on the order of the outages to join neighbors that have the same ones.
- **The rest of the plan.** Tests check that a plan is called the best just when it's within the limit, that it has the right sites past the limit, that it follows the fifth rule, and that its steps are in the right order. They compare it with a plain model under smaller limits. The limit of 1,000,000 has only fixed examples.
- **The report.** For small generated networks, every line on faults, stretches, sites and the plan is compared with a plain model, and the safe ground's corners are compared with the proved ones. Runs with and without `--stretches` are compared, to check that it changes nothing else in the report or the map. The headline and the table of regions have only fixed examples.
- **The map.** For small generated networks, tests read the map back by its own grid and legend. They check where each region, fault and marker is, what depth, standing, rank or step it shows, and which sites are marked as best or planned. They also check that no other site covers those, and that nothing milder covers a fault point that isn't safe. On crowded generated maps, each fault point must show its standing's color, unless a marker that belongs above it covers it.
- **Names on the map.** On those crowded maps, each name is measured in a wide font and a narrow one, to check that it's no nearer to another of its kind. A fault must be named if there's a place at a side or corner of any of its points. Names are also checked for overlaps. The viewer chooses the font, so the room for a name is an estimate, and a rougher one outside ASCII.
- **The command.** Tests check its options and its exit codes, and that the map is saved whole and never over an input.

To run the proofs and then the tests:

    stet prove --thorough
    stet test --thorough --scripts

# Reviews

## 2027-01-08: independent review

### What was tried
- 3,000 random runs of the built program against a separate model in exact fractions, with stations in lines, at one position and at the ends of the range. Regions, areas, corners, depths, outages and rankings all agreed.
- The tests for five minutes on generated and damaged input, and a reading of the run-time guards. Nothing crashed.
- Odd CSV and names, pipes, links, a full disk, a closed output, 10,000 stations and 490,000 sites.
- README.md's proved rules against their claims. None says more than is proved. The claims permit any order of corners, spare corners, any order of tied sites, any values in the ranking's last two columns, and a crash. README.md lists all of those as only tested.
- The map was checked by its geometry, and not by eye.

### Bugs, worst first, all fixed
1. **Ditto marks lost a row.** With the example's stations, the fault rows `Coast,60,50,"` and `Coast,116,54,"` were read as one, so a fault that's outside was called safe. Such a file is now refused.
2. **The map hid warnings.** A fault point that was outside or at risk could be covered by the safe points after it, or by a site or a station. It's now drawn on top.
3. **A fine grid of sites was slow to map.** 250,000 sites took 55 s, and now take 0.7 s.
4. **Ignored columns could refuse a file,** as in `name,x,unit,y,unit`. They may now repeat.
5. **A map whose path couldn't be reached gave exit code 2.** It now gives 3.

### For the owner to decide
All seven have since been settled, and NOTES.md has the rules. Larger outages are to be listed, and the rest stay as they were.

1. **Should larger outages be listed?** With `--failures 2`, the example lists only DUN for Coast's first point, but losing BRK and CDR exposes it too. Someone who protects DUN could think that the point is safe. The alternative is to list every outage within `--failures` that has no station to spare, which makes the report longer.
2. **Should longitude and latitude be supported?** They're taken as flat, with no warning. With stations at longitudes 178 and -179 and no failures, a point between them at 179.5 is called outside, and one at 170 safe. The alternative is an option that projects them.
3. **Should long coordinates be rounded?** An export with more than 9 decimal places is refused. The alternative is an option to round it.
4. **Should a rounded corner be marked?** For stations at (0,0), (1,0), (1,2) and (0,1), the safe ground is printed as the point (0.333333333, 0.666666667), but a fault point there is at risk. A tiny region can also print one corner twice. The alternative is to print fractions.
5. **Should a crowded map show less?** Thousands of sites cover the regions, and of markers at one position, only the top one shows its details on hover. The alternative is to draw only the best sites, and to merge such markers.
6. **Should `#` start a comment?** The row `#B,1,1` counts as a working station named #B. Names that differ only by an invisible character also count as two.
7. **Should the map be refused the report's file?** `--map out > out` leaves only the map, and exits with 0.

## 2027-01-08: second review, after the longer outage lists, plans and stretches

### What was tried
- 3,150 random runs of the built program against a separate exact model, with stations in lines, at one position and at the ends of the range. 150 of them had 182 to 1,500 sites, to go past the plan's limit. Every line on faults, stretches, sites and the plan agreed, and so did the sites' details on the map.
- Plans for rings and scattered networks of up to 2,000 stations and 10,000 fault points, and on both sides of the limit, at 1,413 and 1,000,000 sites.
- Odd and repeated options, huge `--build` and `--failures`, odd CSV and names, ditto marks, files cut short, one file as all three inputs, links, pipes and a full disk.
- The map wasn't checked by eye, and the regions, which the first review covered, weren't checked again.

### Bugs, since fixed
No wrong answer or crash was found.

1. **A plan from a short list of sites takes minutes, when the stations ring the fault.**

       ring() { awk -v n=$1 -v r=$2 'BEGIN { print "name,x,y"; for (i = 0; i < n; i++) printf "P%d,%.3f,%.3f\n", i, r * cos(i), r * sin(i) }'; }
       fault() { awk -v n=$1 'BEGIN { print "name,x,y"; for (i = 0; i < n; i++) printf "F,%.3f,30\n", 200 * i / n - 100 }'; }
       ring 120 1000 > stations.csv; fault 1000 > faults.csv; ring 20 1500 > sites.csv
       tmp/main stations.csv --faults faults.csv --sites sites.csv --build 20

   - **The right answer** is a plan in seconds. README.md gives about 17 s for `--build 20` with 20 sites and 1,000 fault points. A Python script that goes through the same sets finds the best one's figures in 2 s on one core, in floating point.
   - **The program** took 90 s on four cores. With `--build 13`, which tries the same sets, a later run took 146 s.
   - **At a larger size,** with `ring 2000 1000`, `fault 10000`, `ring 42 1500` and `--build 5`, it took 350 s and 1.6 GB. The script chose the same five sites in 23 s. The plans' ticket allowed about a minute at that size with 10,000 sites, which do take only 30 s. With scattered stations, 42 sites took 64 to 78 s.

### For the owner to decide
All three have since been settled as the program stood.

1. **Should a plan past the limit look for sites that only help together?** Take stations at (0,10), (-1,12) and (1,12), a fault point at (0,0), and `-k 0 --build 2`. With sites at (-10,-5) and (10,-5), and 1,411 useless ones from (0,21) northward, the plan builds the two and the fault is safe. With one more useless site, it's `0 new stations, perhaps not the best`, and the fault stays outside. That's as the ticket asked, but a reader could think that no site helps. The alternative is to try pairs when no one site helps, or to say in the report why the plan stopped.
2. **Should a last row with no line ending bring a warning?** If a file is cut short so that `F,60,100` becomes `F,60,10`, that point goes from outside to safe, with the example's stations and `-k 0`. CSV allows such a last row, so a warning would also come for some good files.
3. **Should a stretch end where its outages change?** This is still open in NOTES.md, and it costs little. With 120 scattered stations and 25 faults of 40 points, going by depth alone gives 364 stretches. The program gives 369, 380 and 396 with 1, 3 and 5 failures.

## 2027-01-08: third review, mostly of the map as it looks

### What was tried
- Eight maps were rendered with librsvg and checked by eye: the example, 120 stations in UTM meters, regions that are segments or points, and faults that are finely digitized or that meet. No browser was used, so hovering wasn't tried.
- The regions of 120 networks of 15 to 40 stations, against a separate model in exact fractions. Depths, shapes, areas and the safe ground's corners, in order, all agreed.
- About 2,000 stations that are scattered, or in a ring, one line, two lines, a grid or five clusters, each with 10,000 fault points, 10,000 sites and a map. They took 4 to 20 s. One core and four gave the same report and map for a smaller network with a plan.
- Killing a run while it saves the map. The old map was kept, with one hidden `.saving~` file beside it. A replaced map keeps its permissions.
- Markup in names, other encodings and line endings, very long numbers, notes that look like rows, and the report piped back in.

### Bugs, worst first, both fixed
Both are in the map. No wrong answer in the report or crash was found.

1. **A finely digitized fault is dark red from end to end, whether it's safe, at risk or outside.**

       printf 'name,x,y\nA,0,0\nB,400,-100\nC,800,0\nD,800,400\nE,400,500\nF,0,400\n' > stations.csv
       { echo name,x,y; seq -f 'Main,%g,200' -100 900; } > faults.csv
       tmp/main stations.csv --faults faults.csv --map map.svg

   - **The right answer** is the legend's colors: white for the 481 safe points, amber for the 320 at risk and red for the 200 outside. The ticket says that faults are digitized every kilometer or two, and this one has a point every kilometer, across a network 800 km wide.
   - **The program** draws one dark red bar, with a single dot of the true color where each standing ends. At four times the map's size, the mean color at the safe points is (141,46,25), at those at risk (143,47,25), and at those outside (143,43,25). So by the legend, nearly all of the fault looks outside. That happens when points are about a pixel apart or closer, which is 1/728 of the span that's mapped.

2. **Two faults that start at one junction can each have the other's name on the map.** With the same stations:

       printf 'name,x,y\nWest,400,200\nWest,250,200\nWest,-100,200\nEast,400,200\nEast,550,200\n' > faults.csv
       tmp/main stations.csv --faults faults.csv --map map.svg

   - **The right answer** has each name by its own fault, or at least not on the other. The map is nearly empty, so there's room.
   - **The program** writes `East` on West's line, and `West` on East's. So the map reads as East running outside and West being safe, while the report rightly says the opposite.

### For the owner to decide
All three have since been settled. A fault's name may go beside any of its points, and the other two stay as they were, with a warning in README.md.

1. **Should a fault's name go anywhere along it that has room?** It's only tried beside the first point. In five networks 400 km wide, with 120 stations and 25 faults of 40 points, 8 to 13 faults had no name on the map. On each, 2 to 8 stations' names were also a little nearer to another station than to their own. Lines from names to markers would settle that.
2. **Should a safe fault's outages be cut short?** With 2,000 stations in five clusters and one safe fault of 10,000 points, the report is 260 MB and needs 1.3 GB, with the default of one failure. That follows NOTES.md, but README.md only warns of long reports for many failures. With `--stretches` it's 67 KB, and needs 0.5 GB.
3. **Should a note of several lines be able to refuse a good file?** Under the header `name,x,y,note`, a quoted note whose second line is `cost $1,250,000` or `years, 2019, 2021` is taken for a hidden row. The file is refused with `a quote joins this line to another row`. That's the price of the rule on ditto marks, and the user has to edit the note.

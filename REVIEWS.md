# Reviews

## 2027-01-08: independent review

### What was tried
- 3,000 random runs of the built program against a separate model in exact fractions, with stations in lines, at one position and at the ends of the range. Regions, areas, corners, depths, outages and rankings all agreed.
- The tests for five minutes on generated and damaged input, and a reading of the run-time guards. Nothing crashed.
- Odd CSV and names, pipes, links, a full disk, a closed output, 10,000 stations and 490,000 sites.
- README.md's proved rules against their claims. None says more than is proved. The claims permit any order of corners, spare corners, any order of tied sites, any values in the ranking's last two columns, and a crash. README.md lists all of those as only tested.
- The map was checked by its geometry, and not by eye.

### Bugs, worst first, all fixed
1. **Ditto marks lost a row.** With the example's stations, the fault rows `Coast,60,50,"` and `Coast,116,54,"` were read as one, so a fault that's outside was called safe. Such a file is now refused.
2. **The map hid warnings.** A fault point that was outside or at risk could be covered by the safe points after it, or by a site or a station. It's now drawn on top.
3. **A fine grid of sites was slow to map.** 250,000 sites took 55 s, and now take 0.7 s.
4. **Ignored columns could refuse a file,** as in `name,x,unit,y,unit`. They may now repeat.
5. **A map whose path couldn't be reached gave exit code 2.** It now gives 3.

### For the owner to decide
All seven have since been settled, and NOTES.md has the rules. Larger outages are to be listed, and the rest stay as they were.

1. **Should larger outages be listed?** With `--failures 2`, the example lists only DUN for Coast's first point, but losing BRK and CDR exposes it too. Someone who protects DUN could think that the point is safe. The alternative is to list every outage within `--failures` that has no station to spare, which makes the report longer.
2. **Should longitude and latitude be supported?** They're taken as flat, with no warning. With stations at longitudes 178 and -179 and no failures, a point between them at 179.5 is called outside, and one at 170 safe. The alternative is an option that projects them.
3. **Should long coordinates be rounded?** An export with more than 9 decimal places is refused. The alternative is an option to round it.
4. **Should a rounded corner be marked?** For stations at (0,0), (1,0), (1,2) and (0,1), the safe ground is printed as the point (0.333333333, 0.666666667), but a fault point there is at risk. A tiny region can also print one corner twice. The alternative is to print fractions.
5. **Should a crowded map show less?** Thousands of sites cover the regions, and of markers at one position, only the top one shows its details on hover. The alternative is to draw only the best sites, and to merge such markers.
6. **Should `#` start a comment?** The row `#B,1,1` counts as a working station named #B. Names that differ only by an invisible character also count as two.
7. **Should the map be refused the report's file?** `--map out > out` leaves only the map, and exits with 0.

# Notes

## Open questions about the spec
None.

## Rules that must always hold
1. A point's depth is exactly the fewest stations on one side of any line through it, even when stations line up or share a position.
2. Each listed outage really leaves its point outside the hull of the remaining stations, is listed once for that point, and has no station to spare. None is missed: losing up to `--failures` stations exposes a fault point just when they include all of some outage that's listed for it. A point that's already exposed needs no loss.
3. The region of depth k holds all the ground that stays surrounded after any k - 1 stations fail, and no other ground.
4. Every new site is ranked once, and never below a site that leaves the worst fault point shallower.
5. A coordinate is never rounded, and a row is never skipped: input that can't be taken exactly is refused.
6. A plan for `--build N` has at most N sites, each once. Every figure shown for it is what the network would really have with those sites built.
7. When the plan is called the best, no set of at most N sites leaves the worst fault point deeper, or as deep with fewer points at that depth.
8. Raising N never gives a worse plan.
9. `--stretches` changes only the faults' tables of points. Every point of a fault is in just one stretch, in order, and has the depth and standing shown for that stretch. Rule 2 holds for each of its points, with the outages shown for the stretch.
10. As drawn, each fault point shows the color of its standing, unless a marker that belongs above it covers it.
11. No name on the map is nearer to another of its kind than to the thing that it names, and a fault with room for its name has it. Faults are one kind, and stations and sites together are the other. Distance is measured from the name's nearest edge, to within a pixel, in any usual font.

## Other rules

### Inputs and options
- Two stations, or two sites, may share a position but not a name, and are still separate. Case and invisible characters count in a name, and spaces around it don't. A name can't be blank or hold a control character.
- A file with no rows, or with a second name, x or y column, is refused. Columns that are ignored may share a heading.
- An option that's given twice is refused.
- `--failures` may be more than the number of stations.

### The report
- A point on the hull's edge, or at a working station, is still surrounded. So a station at the point is in every one of its outages.
- Outages of one size are compared by their first stations, then by their second, and so on. In an outage, a name that has a comma or a quote is quoted as in CSV.
- A region includes its edge and the deeper regions inside it. One that has shrunk to a segment or a point is still reported and drawn.
- A corner that's rounded for printing has no mark, though it can be just outside its region. Areas come from the rounded corners, and have at least four significant digits.
- Faults are reported in the order of their first rows.
- The plan's title gives N as it was asked for, without commas, even if there are fewer sites.
- With the plan, a fault's points at risk don't include those that are outside.

### The map
- The map is saved before the report is printed.
- Every marker is drawn, however crowded the map is. Where markers overlap, fault points that are outside go on top, then those at risk, stations, sites and safe fault points. Among sites, the highlighted ones go on top, and a plan's earlier steps over its later ones.
- With `--build`, the legend lists `Planned site` even if the plan is empty.
- Names get their room in turn: faults in the report's order, then stations, then sites by rank. A fault's name goes beside the first of its points where it's strictly nearer to its own line than to any other fault's, and covers none of theirs, so two faults on just the same line aren't named. A tie is allowed for stations and sites, so two at one position can both be named.

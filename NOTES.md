# Notes

## Open questions about the spec
None.

## Rules that must always hold
1. A point's depth is exactly the fewest stations on one side of any line through it, even when stations line up or share a position.
2. Each listed outage really leaves its point outside the hull of the remaining stations, and is listed once for that point. It has no station to spare: if any one of them came back, the point would be surrounded again.
3. Losing any stations, up to `--failures` of them, exposes a fault point just when they include all of some outage that's listed for it. A point that's already exposed needs no loss.
4. The region of depth k holds all the ground that stays surrounded after any k - 1 stations fail, and no other ground.
5. Every new site is ranked once, and never below a site that leaves the worst fault point shallower.
6. A coordinate is never rounded, and a row is never skipped: input that can't be taken exactly is refused.
7. A plan for `--build N` has at most N sites, each once. Every figure shown for it is what the network would really have with those sites built.
8. When the plan is called the best, no set of at most N sites leaves the worst fault point deeper, or as deep with fewer points at that depth.
9. Raising N never gives a worse plan.
10. With `--stretches`, every point of a fault is in just one stretch, in order, and has the depth and standing shown for that stretch. Rules 2 and 3 hold for each of its points, with the outages shown for the stretch.
11. `--stretches` changes only the faults' tables of points.
12. As drawn, each fault point shows the color of its standing, unless a marker that belongs above it covers it.
13. No name on the map is nearer to another of its kind than to the thing that it names, and a fault with room for its name has it.

## Other rules
- A station on a line counts on both of its sides. So a point on the hull's edge, or at a working station, is still surrounded, and a station at the point is in every one of its outages.
- The columns x and y are flat, and the program never guesses that they're degrees. A coordinate with more than 9 decimal places is refused.
- A point that's at risk lists every outage of at most `--failures` stations that has none to spare. One that's outside shows only `(already exposed)`. A safe fault's shallowest points list all their smallest outages, and no larger ones. Other safe points list none.
- Outages with fewer stations come first. Those of one size go by their first station's place in the stations file, then their second's, and so on. Within an outage, names keep the file's order.
- `--failures` may be more than the number of stations.
- A region includes its edge and the deeper regions inside it. One that has shrunk to a segment or a point is still reported and drawn.
- Regions are worked out exactly, but their corners are printed to the nearest 9 decimal places, with no mark, so a printed corner can be just outside. Areas come from those corners, and have at least four significant digits.
- A fault's depth is that of its shallowest point. Its rows needn't be next to each other, and its points are numbered from 1. Faults are reported in the order of their first rows.
- A stretch ends where the depth or the listed outages change, so neighbors of one depth can be in two stretches.
- In the ranking, each site is judged alone, as the only new station. Sites with the same worst depth go by fewer fault points left at that depth, then more fault points deepened, then the order of the file.
- The plan's title gives N as it was asked for, without commas, even if there are fewer sites.
- With the plan, a fault's points at risk don't include those that are outside.
- Two stations, or two sites, may share a position but not a name, and are still separate. Case and invisible characters count in a name, and spaces around it don't. A name can't be blank or hold a control character.
- In an outage, a name that has a comma or a quote is quoted as in CSV.
- Columns may be in any order and any case, and other columns are ignored, whatever their headings. A file with no rows, or with a second name, x or y column, is refused, and so is an option that's given twice.
- `#` doesn't start a comment.
- A last row needs no line ending, and brings no warning.
- A quoted cell may run over several lines, but the file is refused if that would hide a line with its own x and y, as ditto marks (") can.
- The map is saved whole or not at all, before the report is printed, and never over an input. Nothing checks whether the report is sent to the map's own file.
- Where markers overlap, fault points that are outside go on top, then those at risk, stations, sites and safe fault points. Among sites, the highlighted ones go on top, and a plan's earlier steps over its later ones.
- With `--build`, the legend lists `Planned site` even if the plan is empty.
- A fault's name is nearer to its own line than to any other fault's, and covers none of theirs, so two faults on just the same line aren't named. A station's or site's name is no nearer to another station or site than to its own, so two at one position can both be named. That's measured from the name's nearest edge, to within a pixel.
- A fault's name goes beside the first of its points that has such a place, in any usual font. Faults get their room first, in the report's order, then stations, then sites by rank.
- A crowded map draws every marker, but leaves off a name that has no such place.

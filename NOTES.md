# Notes

## Open questions about the spec
- **Which coordinates?** The spec speaks of half-planes, so they're x and y on a flat map, all in one unit. Nothing is projected. Longitude and latitude can be given as x and y, but a line is then straight in degrees, and isn't a great circle. A network that crosses the 180th meridian gets wrong answers unless its longitudes run from 0 to 360.
- **Does a station on the line count as on the side?** Yes, on both sides. That makes depth the size of the smallest outage that leaves the point outside the hull. So a point on the hull's edge, or at a working station, is still surrounded.
- **Which outages are named?** Only a point's smallest ones. A larger outage can expose it without including any of those, even within `--failures`. Should those be listed too?
- **What ranks sites after the worst depth?** Fewer fault points left at that depth, then more fault points deepened, then the order of the file.
- REVIEWS.md has examples, and some smaller questions for the owner.

## Rules that must always hold
1. A point's depth is exactly the fewest stations on one side of any line through it, even when stations line up or share a position.
2. Each listed outage really leaves its point outside the hull of the remaining stations.
3. No smaller outage than the listed ones exposes that point, and none of the same size is left out or listed twice.
4. The region of depth k holds all the ground that stays surrounded after any k - 1 stations fail, and no other ground.
5. Every new site is ranked once, and never below a site that leaves the worst fault point shallower.
6. A coordinate is never rounded, and a row is never skipped: input that can't be taken exactly is refused.

## Other rules
- A region includes its edge and the deeper regions inside it. One that has shrunk to a segment or a point is still reported and drawn.
- Regions are worked out exactly, but their corners are printed to the nearest 9 decimal places, so a printed corner can be just outside. Areas come from those corners, and have at least four significant digits.
- A fault's depth is that of its shallowest point. Its rows needn't be next to each other, and its points are numbered from 1. Faults are reported in the order of their first rows.
- Each site is judged alone, as the only new station.
- Two stations, or two sites, may share a position but not a name. Case counts in a name, and spaces around it don't. A name can't be blank or hold a control character.
- In an outage, a name that has a comma or a quote is quoted as in CSV.
- Columns may be in any order and any case, and other columns are ignored, whatever their headings. A file with no rows, or with a second name, x or y column, is refused, and so is an option that's given twice.
- A quoted cell may run over several lines, but the file is refused if that would hide a line with its own x and y, as ditto marks (") can.
- The map is saved whole or not at all, before the report is printed, and never over an input.
- Where markers overlap, fault points that are outside go on top, then those at risk, stations, sites and safe fault points.
- On a crowded map, a name that has no room is left off. Its marker is still drawn.

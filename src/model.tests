// Slow, plain versions of the spec's terms, and small crowded networks to try them on. Nothing here
// calls the program's own geometry.
import ./plane { Point }

// On so small a grid, stations often line up or share a position.
pub type CellCoordinate = Int where -2 <= it <= 2
pub data Cell { x: CellCoordinate, y: CellCoordinate }
pub type Cells = List<Cell> where it.size <= 9
pub type FewCells = List<Cell> where 1 <= it.size <= 5
pub type Failures = Int where 0 <= it <= 3

pub fn at(x: Int, y: Int) -> Point { Point { x, y } }

pub fn place(cell: Cell, scale: Int = 1) -> Point { at(cell.x * scale, cell.y * scale) }

pub fn place_all(cells: [Cell], scale: Int = 1) -> List<Point> {
  cells.map(cell => place(cell, scale))
}

// The depth of a point among stations, all on the grid of cells. Two directions on that grid always
// have their sum between them, so these normals give every way that a line can split the stations.
pub fn depth(stations: [Point], point: Point) -> Int {
  var fewest = stations.size
  for a in -8..=8 {
    for b in -8..=8 {
      on_side = stations.count(other => a * (other.x - point.x) + b * (other.y - point.y) >= 0)
      fewest = min(fewest, on_side)
    }
  }

  fewest
}

// A point is in the hull if some triangle of the corners holds it, though that may be a flat one.
pub fn is_in_hull(corners: [Point], point: Point) -> Bool {
  for i, a in corners {
    for j in i..corners.size {
      if corners[j..].any(c => is_in_triangle(a, corners[j], c, point)) { return true }
    }
  }

  false
}

fn is_in_triangle(a: Point, b: Point, c: Point, point: Point) -> Bool {
  turns = [turn(a, b, point), turn(b, c, point), turn(c, a, point)]
  (turns.all(area => area >= 0) or turns.all(area => area <= 0))
    and min(a.x, min(b.x, c.x)) <= point.x <= max(a.x, max(b.x, c.x))
    and min(a.y, min(b.y, c.y)) <= point.y <= max(a.y, max(b.y, c.y))
}

pub fn turn(a: Point, b: Point, c: Point) -> i128 {
  i128(b.x - a.x) * (c.y - a.y) - i128(b.y - a.y) * (c.x - a.x)
}

// Tries every outage, smallest first, and returns the first size's that expose the point, sorted.
pub fn smallest_outages(stations: [Point], point: Point) -> List<List<Size>> {
  indexes = List.filled_by(stations.size, index => Size(index))
  for size in 0..=stations.size {
    var found = List<List<Size>>()
    for mask in 0..(1 << stations.size) {
      failed = indexes.filter(index => ((mask >> index) & 1) == 1)
      if failed.size != size { continue }
      working = indexes.filter(index => not failed.has(index)).map(index => stations[index])
      if not is_in_hull(working, point) { found.push(failed) }
    }

    if not found.is_empty() { return found.sorted() }
  }

  panic("nothing is surrounded once every station has failed")
}

// Tries every outage of at most `limit` stations, and returns those that expose the point but
// wouldn't if any one station came back. They're in order of size, and sorted within each size.
pub fn outages_within(stations: [Point], point: Point, limit: Int) -> List<List<Size>> {
  indexes = List.filled_by(stations.size, index => Size(index))
  var by_size = List.filled(stations.size + 1, List<List<Size>>())
  for mask in 0..(1 << stations.size) {
    failed = indexes.filter(index => ((mask >> index) & 1) == 1)
    if failed.size > limit { continue }
    working = indexes.filter(index => not failed.has(index)).map(index => stations[index])
    if is_in_hull(working, point) { continue }
    if failed.all(back => is_in_hull(working + [stations[back]], point)) {
      by_size[failed.size].push(failed)
    }
  }

  by_size.flat_map(outages => outages.sorted())
}

// The outages that the report lists for a point, in their order.
pub fn listed_outages(
  stations: [Point],
  point: Point,
  fault_depth: Int,
  failures: Int,
) -> List<List<Size>> {
  if depth(stations, point) <= failures { return outages_within(stations, point, failures) }
  if depth(stations, point) == fault_depth { smallest_outages(stations, point) } else { [] }
}

// Every number up to 32 divides this. So on a grid of this scale, lines through cells only cross at
// whole coordinates.
pub const fine_scale = 144_403_552_893_600

// Returns where any two of these lines cross, within a grid of `fine_scale`.
pub fn crossings(lines: [(Cell, Cell)]) -> List<Point> {
  var found = List<Point>()
  for (a, b) in lines {
    for (c, d) in lines {
      divisor = (b.x - a.x) * (d.y - c.y) - (b.y - a.y) * (d.x - c.x)
      if divisor <= 0 { continue }
      along = ((c.x - a.x) * (d.y - c.y) - (c.y - a.y) * (d.x - c.x)) * (fine_scale / divisor)
      point = at(a.x * fine_scale + (b.x - a.x) * along, a.y * fine_scale + (b.y - a.y) * along)
      if max(point.x.abs(), point.y.abs()) <= 2 * fine_scale { _ = found.push_unique(point) }
    }
  }

  found
}

// Expects `corners` to be just the corners of the hull of `points`, counterclockwise.
pub fn expect_outline(corners: [Point], points: [Point]) {
  expect corners.all(corner => points.has(corner) and corners.count(other => other == corner) == 1)
  expect points.all(point => is_in_hull(corners, point))
  if corners.size < 3 { return }
  for index, corner in corners {
    expect turn(corner, corners[(index + 1) % corners.size], corners[(index + 2) % corners.size])
      > 0
  }
}

// The spec's terms, for claims to use. They share none of the program's geometry, and their numbers
// have no limit. Whole numbers stand for all fractions, since scaling them changes nothing.
import ./plane { Point }

// One side of a line through a point, with the line itself. (x, y) points straight into that side.
pub spec data Side { x: Int, y: Int }

pub spec fn is_proper(side: Side) -> Bool { side.x != 0 or side.y != 0 }

pub spec fn height(side: Side, point: Point, station: Point) -> Int {
  side.x * (station.x - point.x) + side.y * (station.y - point.y)
}

pub spec fn count_on(side: Side, stations: [Point], point: Point) -> Int {
  stations.count(station => height(side, point, station) >= 0)
}

// Whether `depth` is the fewest stations on one side of any line through the point.
pub spec fn has_depth(stations: [Point], point: Point, depth: Int) -> Bool {
  (every side: Side { count_on(side, stations, point) >= depth })
    and any side: Side { is_proper(side) and count_on(side, stations, point) == depth }
}

// The one number that `has_depth` holds for.
pub spec fn depth(stations: [Point], point: Point) -> Int {
  opaque

  claim every count in 0..=stations.size {
    if has_depth(stations, point, count) { result == count }
  }

  range_list(0, stations.size).find_where(count => has_depth(stations, point, count))
    else stations.size
}

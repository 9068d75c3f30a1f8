// The spec's terms, for claims to use. They share none of the program's geometry, and their numbers
// have no limit. Whole numbers stand for all fractions, since scaling them changes nothing.
import ./plane { Point }

part proofs/terms

// One side of a line through a point, with the line itself. (x, y) points straight into that side.
pub spec data Side { x: Int, y: Int }

pub spec fn is_proper(side: Side) -> Bool { side.x != 0 or side.y != 0 }

pub spec fn height(side: Side, point: Point, station: Point) -> Int {
  side.x * (station.x - point.x) + side.y * (station.y - point.y)
}

pub spec fn count_on(side: Side, stations: [Point], point: Point) -> Int {
  stations.count(station => height(side, point, station) >= 0)
}

// Whether `depth` is the fewest stations on one side of any line through the point.
pub spec fn has_depth(stations: [Point], point: Point, depth: Int) -> Bool {
  (every side: Side { count_on(side, stations, point) >= depth })
    and any side: Side { is_proper(side) and count_on(side, stations, point) == depth }
}

// The one number that `has_depth` holds for.
pub spec fn depth(stations: [Point], point: Point) -> Int {
  opaque

  claim 0 <= result <= stations.size

  claim every count in 0..=stations.size {
    if has_depth(stations, point, count) { result == count }
  }

  range_list(0, stations.size).find_where(count => has_depth(stations, point, count))
    else stations.size
}

// Whether `worst` is the depth of the shallowest of these points.
pub spec fn is_worst_depth(stations: [Point], points: [Point], worst: Int) -> Bool {
  (every point in points { depth(stations, point) >= worst })
    and any point in points { depth(stations, point) == worst }
}

pub spec fn worst_depth(stations: [Point], points: [Point]) -> Int {
  opaque

  claim points.is_empty() or is_worst_depth(stations, points, result)

  last = points.last() else return stations.size
  min(worst_depth(stations, points[..points.size - 1]), depth(stations, last))
}

// What a network does for the fault points.
pub spec data Figures { worst_depth: Int, points_at_worst: Int, points_not_safe: Int }

pub spec fn figures(stations: [Point], points: [Point], failures: Int) -> Figures {
  opaque

  worst = worst_depth(stations, points)
  Figures {
    worst_depth: worst,
    points_at_worst: points.count(point => depth(stations, point) == worst),
    points_not_safe: points.count(point => depth(stations, point) <= failures),
  }
}

pub spec fn is_better(a: Figures, b: Figures) -> Bool {
  if a.worst_depth != b.worst_depth { return a.worst_depth > b.worst_depth }
  if a.points_at_worst != b.points_at_worst { return a.points_at_worst < b.points_at_worst }
  a.points_not_safe < b.points_not_safe
}

pub spec fn are_depths(stations: [Point], points: [Point], depths: [Size]) -> Bool {
  depths.size == points.size and every i, point in points { depths[i] == depth(stations, point) }
}

// Whether these are indexes in the list of stations, in rising order and so with no repeats.
pub spec fn names_stations_once(stations: [Point], failed: [Size]) -> Bool {
  every i, index in failed { index < stations.size and (i == 0 or failed[i - 1] < index) }
}

pub spec fn is_lost(failed: [Size], index: Int) -> Bool {
  any lost in failed { lost == index }
}

// A weight for each station.
pub spec data Mix { weights: List<Int> }

pub spec fn weight(mix: Mix, index: Int) -> Int { mix.weights.get(index) else 0 }

// Whether the point is a weighted average of the stations that haven't failed.
pub spec fn is_average(mix: Mix, stations: [Point], failed: [Size], point: Point) -> Bool {
  indexes = range_list(0, stations.size)
  (every i in 0..stations.size { weight(mix, i) >= 0 })
    and (every i in failed { weight(mix, i) == 0 })
    and (any i in 0..stations.size { weight(mix, i) > 0 })
    and indexes.sum(i => weight(mix, i) * (stations[i].x - point.x)) == 0
    and indexes.sum(i => weight(mix, i) * (stations[i].y - point.y)) == 0
}

// Whether the point is outside the hull of the stations that haven't failed, and so off its edge
// too.
pub spec fn is_exposed(stations: [Point], failed: [Size], point: Point) -> Bool {
  every mix: Mix { not is_average(mix, stations, failed, point) }
}

// Whether the point stays in the hull of the working stations, whichever `failures` or fewer fail.
pub spec fn survives(stations: [Point], point: Point, failures: Int) -> Bool {
  every failed: List<Size> {
    if names_stations_once(stations, failed) and failed.size <= failures {
      not is_exposed(stations, failed, point)
    }
  }
}

// Whether these are the smallest outages that expose the point: all of them, and each just once.
pub spec fn are_smallest_outages(stations: [Point], point: Point, outages: [List<Size>]) -> Bool {
  not outages.is_empty()
    and outages.all_distinct(outage => outage)
    and (every outage in outages {
      names_stations_once(stations, outage)
        and outage.size == depth(stations, point)
        and is_exposed(stations, outage, point)
    })
    and every failed: List<Size> {
      if names_stations_once(stations, failed) and is_exposed(stations, failed, point) {
        failed.size > depth(stations, point) or outages.has(failed)
      }
    }
}

pub spec fn includes(failed: [Size], outage: [Size]) -> Bool {
  every index in outage { is_lost(failed, index) }
}

// Whether the point would be surrounded again if any one of these stations came back.
pub spec fn has_none_to_spare(stations: [Point], failed: [Size], point: Point) -> Bool {
  every back in failed {
    not is_exposed(stations, failed.filter(lost => lost != back), point)
  }
}

// Whether the outage takes at most `limit` stations, exposes the point, and has none to spare.
pub spec fn is_outage_within(stations: [Point], point: Point, limit: Int, failed: [Size]) -> Bool {
  names_stations_once(stations, failed)
    and failed.size <= limit
    and is_exposed(stations, failed, point)
    and has_none_to_spare(stations, failed, point)
}

// Whether these are all such outages, each just once, and losing up to `limit` stations exposes the
// point just when they include one of them.
pub spec fn are_outages_within(
  stations: [Point],
  point: Point,
  limit: Int,
  outages: [List<Size>],
) -> Bool {
  outages.all_distinct(outage => outage)
    and (every outage in outages { is_outage_within(stations, point, limit, outage) })
    and (every failed: List<Size> {
      if is_outage_within(stations, point, limit, failed) { outages.has(failed) }
    })
    and every failed: List<Size> {
      if names_stations_once(stations, failed) and failed.size <= limit {
        is_exposed(stations, failed, point) == any outage in outages { includes(failed, outage) }
      }
    }
}

// Any place on the ground, even between the plane's points, as a region's corner may be. It's at
// (x / scale, y / scale), and only counts if the scale is positive.
pub spec data Spot { x: Int, y: Int, scale: Int }

pub spec fn spot_at(point: Point) -> Spot { Spot { x: point.x, y: point.y, scale: 1 } }

// Whether `other` is on this side of a line through the spot.
pub spec fn is_on(side: Side, spot: Spot, other: Spot) -> Bool {
  (side.x * other.x + side.y * other.y) * spot.scale
    >= (side.x * spot.x + side.y * spot.y) * other.scale
}

// Whether the spot is in the hull of these corners, so that no line has them all beyond it.
pub spec fn is_in_hull(corners: [Spot], spot: Spot) -> Bool {
  spot.scale > 0 and every side: Side {
    any corner in corners { is_on(side, spot, corner) }
  }
}

// Whether the point is within half a step of the spot, in both x and y.
pub spec fn is_nearest(point: Point, spot: Spot) -> Bool {
  spot.scale > 0
    and 2 * (point.x * spot.scale - spot.x).abs() <= spot.scale
    and 2 * (point.y * spot.scale - spot.y).abs() <= spot.scale
}

pub spec fn are_nearest(points: [Point], spots: [Spot]) -> Bool {
  points.size == spots.size and every i, point in points { is_nearest(point, spots[i]) }
}

pub spec fn count_at(side: Side, stations: [Point], spot: Spot) -> Int {
  stations.count(station => is_on(side, spot, spot_at(station)))
}

// Whether the spot has at least this depth.
pub spec fn is_as_deep(stations: [Point], spot: Spot, least: Int) -> Bool {
  spot.scale > 0 and every side: Side { count_at(side, stations, spot) >= least }
}

pub spec data Outline { corners: List<Spot> }

// Whether the outline's hull is all the ground of at least this depth, and no other ground.
pub spec fn encloses_depth(stations: [Point], outline: Outline, least: Int) -> Bool {
  every spot: Spot {
    is_in_hull(outline.corners, spot) == is_as_deep(stations, spot, least)
  }
}

// Whether there's some ground of at least this depth, and these are its corners once rounded.
pub spec fn are_region_corners(stations: [Point], corners: [Point], least: Int) -> Bool {
  not corners.is_empty() and any outline: Outline {
    encloses_depth(stations, outline, least) and are_nearest(corners, outline.corners)
  }
}

// Whether these, once rounded, are the corners of just the ground that survives so many failures.
pub spec fn are_safe_corners(stations: [Point], corners: [Point], failures: Int) -> Bool {
  any outline: Outline {
    are_nearest(corners, outline.corners) and every point: Point {
      is_in_hull(outline.corners, spot_at(point)) == survives(stations, point, failures)
    }
  }
}

part of terms

// If every station on one side has failed, any average of the rest is off that side.
pub proof fn empty_side_exposes(side: Side, stations: [Point], failed: [Size], point: Point) {
  require every i, station in stations {
    height(side, point, station) < 0 or any lost in failed { lost == i }
  }

  claim is_exposed(stations, failed, point)
  prove every mix: Mix {
    if is_average(mix, stations, failed, point) { false }
  } by {
    average_is_off_side(side, mix, stations, point, stations.size)
  }
}

proof fn average_is_off_side(side: Side, mix: Mix, stations: [Point], point: Point, count: Int) {
  require 0 <= count <= stations.size
  require every i in 0..count {
    weight(mix, i) == 0 or (weight(mix, i) > 0 and height(side, point, stations[i]) < 0)
  }

  claim side.x * range_list(0, count).sum(i => weight(mix, i) * (stations[i].x - point.x))
      + side.y * range_list(0, count).sum(i => weight(mix, i) * (stations[i].y - point.y))
    <= if any i in 0..count { weight(mix, i) > 0 } { -1 } else { 0 }

  if count > 0 {
    average_is_off_side(side, mix, stations, point, count - 1)
    last = weight(mix, count - 1)
    prove last * height(side, point, stations[count - 1]) <= -last
  }
}

// A check on the definition itself: a point between two working stations isn't exposed.
pub proof fn midpoint_is_not_exposed(a: Point, b: Point, middle: Point) {
  require a.x + b.x == 2 * middle.x, a.y + b.y == 2 * middle.y
  claim not is_exposed([a, b], [], middle)

  prove is_average(Mix { weights: [1, 1] }, [a, b], [], middle)
}

// One station's part in an average.
pub spec data Share { index: Int, weight: Int }

spec fn share_at(share: Share, index: Int) -> Int {
  if index == share.index { share.weight } else { 0 }
}

// A point that's an average of three working stations isn't exposed. They needn't differ.
pub proof fn triangle_surrounds(
  stations: [Point],
  failed: [Size],
  point: Point,
  a: Share,
  b: Share,
  c: Share,
) {
  require 0 <= a.index < stations.size, 0 <= b.index < stations.size, 0 <= c.index < stations.size
  require not is_lost(failed, a.index), not is_lost(failed, b.index), not is_lost(failed, c.index)
  require a.weight > 0, b.weight >= 0, c.weight >= 0
  require a.weight * (stations[a.index].x - point.x)
      + b.weight * (stations[b.index].x - point.x)
      + c.weight * (stations[c.index].x - point.x)
    == 0
  require a.weight * (stations[a.index].y - point.y)
      + b.weight * (stations[b.index].y - point.y)
      + c.weight * (stations[c.index].y - point.y)
    == 0
  claim not is_exposed(stations, failed, point)

  mix = Mix {
    weights: range_list(0, stations.size)
      .map(i => share_at(a, i) + share_at(b, i) + share_at(c, i)),
  }

  three_shares_add_up(mix, a, b, c, stations.size, i => (stations.get(i)?.x else 0) - point.x)
  three_shares_add_up(mix, a, b, c, stations.size, i => (stations.get(i)?.y else 0) - point.y)
  prove weight(mix, a.index) > 0
  prove is_average(mix, stations, failed, point)
}

proof fn three_shares_add_up(
  mix: Mix,
  a: Share,
  b: Share,
  c: Share,
  count: Int,
  value: fn(Int) -> Int,
) {
  require count >= 0
  require every i in 0..count {
    weight(mix, i) == share_at(a, i) + share_at(b, i) + share_at(c, i)
  }

  claim range_list(0, count).sum(i => weight(mix, i) * value(i))
    == (if 0 <= a.index < count { a.weight * value(a.index) } else { 0 })
      + (if 0 <= b.index < count { b.weight * value(b.index) } else { 0 })
      + (if 0 <= c.index < count { c.weight * value(c.index) } else { 0 })

  if count > 0 { three_shares_add_up(mix, a, b, c, count - 1, value) }
}

// Every point has a depth, since a count can't fall forever.
pub proof fn depth_exists(stations: [Point], point: Point) {
  claim has_depth(stations, point, depth(stations, point))

  emptiest_side_exists(Side { x: 1, y: 0 }, stations, point)
}

proof fn emptiest_side_exists(side: Side, stations: [Point], point: Point) {
  require is_proper(side)
  claim has_depth(stations, point, depth(stations, point))
  decreases count_on(side, stations, point)

  prove every other: Side {
    if count_on(other, stations, point) < count_on(side, stations, point) {
      has_depth(stations, point, depth(stations, point))
    }
  } by {
    emptiest_side_exists(other, stations, point)
  }

  prove has_depth(stations, point, depth(stations, point))
    or has_depth(stations, point, count_on(side, stations, point))
}

// The outage that takes every station on one side.
pub spec fn side_outage(side: Side, stations: [Point], point: Point) -> [Size] {
  require stations.size <= Size.max_items()
  claim result.size == count_on(side, stations, point)
  claim names_stations_once(stations, result)
  claim every i, station in stations { height(side, point, station) < 0 or is_lost(result, i) }

  last = stations.last() else return []
  earlier = side_outage(side, stations[..stations.size - 1], point)
  if height(side, point, last) >= 0 { earlier + [Size(stations.size - 1)] } else { earlier }
}

pub proof fn is_on_chains(side: Side, a: Spot, b: Spot, c: Spot) {
  require a.scale > 0, b.scale > 0, c.scale > 0, is_on(side, a, b), is_on(side, b, c)
  claim is_on(side, a, c)

  fractions_chain(
    side.x * a.x + side.y * a.y,
    a.scale,
    side.x * b.x + side.y * b.y,
    b.scale,
    side.x * c.x + side.y * c.y,
    c.scale,
  )
}

proof fn fractions_chain(a: Int, a_scale: Int, b: Int, b_scale: Int, c: Int, c_scale: Int) {
  require a_scale > 0, b_scale > 0, c_scale > 0
  require b * a_scale >= a * b_scale, c * b_scale >= b * c_scale
  claim c * a_scale >= a * c_scale
}

// A spot's depth is the one that's reported for a point in the same place.
pub proof fn spot_has_depth_of_point(stations: [Point], point: Point, least: Int) {
  claim is_as_deep(stations, spot_at(point), least) == (depth(stations, point) >= least)

  depth_exists(stations, point)
  prove every side: Side {
    count_at(side, stations, spot_at(point)) == count_on(side, stations, point)
  }
}

pub proof fn region_has_ground(stations: [Point], corners: [Point], least: Int) {
  require are_region_corners(stations, corners, least)
  claim any spot: Spot { is_as_deep(stations, spot, least) }
}

proof fn depth_ignores_order(a: [Point], b: [Point], point: Point) {
  require is_permutation(a, b)
  claim depth(a, point) == depth(b, point)

  depth_exists(a, point)
  depth_exists(b, point)
}

pub proof fn figures_ignore_order(a: [Point], b: [Point], points: [Point], failures: Int) {
  require is_permutation(a, b), not points.is_empty()
  claim figures(a, points, failures) == figures(b, points, failures)

  prove every point in points { depth(a, point) == depth(b, point) } by {
    depth_ignores_order(a, b, point)
  }
}

// An outage exposes a point only by taking every station in some half turn. So none that does is
// smaller than the depth, and those with no station to spare are half turns.
part of survey

spec fn is_working(stations: [Point], failed: [Size], index: Int) -> Bool {
  0 <= index < stations.size and not terms.is_lost(failed, index)
}

// The working station that's furthest left, among the first `count`.
spec fn last_working(stations: [Point], failed: [Size], point: Point, count: Int) -> Int? {
  require 0 <= count <= stations.size
  claim if result is some(index) { index < count and is_working(stations, failed, index) }
  claim if result is none {
    every index in 0..count { terms.is_lost(failed, index) }
  }

  if count == 0 { return none }
  earlier = last_working(stations, failed, point, count - 1)
  if terms.is_lost(failed, count - 1) { return earlier }
  if earlier is some(index)
      and not point.to(stations[index]).half_turn_has(point.to(stations[count - 1])) {
    earlier
  } else {
    count - 1
  }
}

// A point is between two stations that are straight across from each other, and in a triangle whose
// corners each turn left from the one before.
proof fn exposed_point_is_not_circled(
  stations: [Point],
  failed: [Size],
  point: Point,
  i: Int,
  j: Int,
  k: Int,
) {
  require is_working(stations, failed, i),
    is_working(stations, failed, j),
    is_working(stations, failed, k)
  require point.to(stations[i]).half_turn_has(point.to(stations[j]))
  require point.to(stations[j]).half_turn_has(point.to(stations[k]))
  require point.to(stations[k]).cross(point.to(stations[i])) >= 0
  claim not terms.is_exposed(stations, failed, point)

  (a, b, c) = (point.to(stations[i]), point.to(stations[j]), point.to(stations[k]))
  if a.cross(b) == 0 {
    pair_surrounds(stations, failed, point, i, j)
  } else {
    terms.triangle_surrounds(
      stations,
      failed,
      point,
      Share { index: k, weight: a.cross(b) },
      Share { index: i, weight: b.cross(c) },
      Share { index: j, weight: c.cross(a) },
    )
  }
}

proof fn pair_surrounds(stations: [Point], failed: [Size], point: Point, i: Int, j: Int) {
  require is_working(stations, failed, i), is_working(stations, failed, j)
  require point.to(stations[i]).cross(point.to(stations[j])) == 0
  require point.to(stations[i]).dot(point.to(stations[j])) <= 0
  claim not terms.is_exposed(stations, failed, point)

  (a, b) = (point.to(stations[i]), point.to(stations[j]))
  unused = Share { index: i, weight: 0 }
  if a.is_zero() {
    terms.triangle_surrounds(stations, failed, point, Share { index: i, weight: 1 }, unused, unused)
  } else {
    terms.triangle_surrounds(
      stations,
      failed,
      point,
      Share { index: j, weight: a.dot(a) },
      Share { index: i, weight: -a.dot(b) },
      unused,
    )
  }
}

proof fn last_half_turn_is_lost(
  stations: [Point],
  failed: [Size],
  point: Point,
  count: Int,
  last: Int,
  index: Int,
) {
  require terms.is_exposed(stations, failed, point), 0 <= index < count <= stations.size
  require last_working(stations, failed, point, count) == last, is_working(stations, failed, index)
  claim not point.to(stations[last]).half_turn_has(point.to(stations[index]))

  if index == last {
    if point.to(stations[last]).half_turn_has(point.to(stations[index])) {
      pair_surrounds(stations, failed, point, last, last)
    }
  } else if index < count - 1
      and last_working(stations, failed, point, count - 1) is some(earlier) {
    last_half_turn_is_lost(stations, failed, point, count - 1, earlier, index)
    if last != earlier and point.to(stations[last]).half_turn_has(point.to(stations[index])) {
      exposed_point_is_not_circled(stations, failed, point, earlier, last, index)
    }
  }
}

// Where a half turn starts in which every station has failed, if the point is exposed.
spec fn lost_start(stations: [Point], failed: [Size], point: Point) -> Offset {
  if last_working(stations, failed, point, stations.size) is some(last) {
    point.to(stations[last])
  } else {
    east
  }
}

spec fn loses_half_turn(stations: [Point], failed: [Size], point: Point, start: Offset) -> Bool {
  every index, station in stations {
    if start.half_turn_has(point.to(station)) { terms.is_lost(failed, index) }
  }
}

proof fn exposure_takes_half_turn(stations: [Point], failed: [Size], point: Point) {
  require terms.is_exposed(stations, failed, point)
  claim loses_half_turn(stations, failed, point, lost_start(stations, failed, point))
  claim not lost_start(stations, failed, point).is_zero()

  if last_working(stations, failed, point, stations.size) is some(last) {
    prove every index, station in stations {
      if not terms.is_lost(failed, index) {
        not point.to(stations[last]).half_turn_has(point.to(station))
      }
    } by {
      last_half_turn_is_lost(stations, failed, point, stations.size, last, index)
    }
  }
}

// The indexes of the stations in a half turn.
spec fn half_turn_members(stations: [Point], point: Point, start: Offset) -> [Int] {
  claim result.size == half_turn_count(stations, point, start)
  claim every index in result {
    0 <= index < stations.size and start.half_turn_has(point.to(stations[index]))
  }

  claim result.all_distinct(index => index)

  last = stations.last() else return []
  earlier = half_turn_members(stations[..stations.size - 1], point, start)
  if start.half_turn_has(point.to(last)) { earlier + [stations.size - 1] } else { earlier }
}

// An outage that takes a half turn is at least as large, and if it's no larger it takes nothing
// else.
proof fn outage_holds_half_turn(stations: [Point], failed: [Size], point: Point, start: Offset) {
  require loses_half_turn(stations, failed, point, start)
  claim failed.size >= half_turn_count(stations, point, start)
  claim if failed.size == half_turn_count(stations, point, start) {
    every lost in failed {
      lost < stations.size and start.half_turn_has(point.to(stations[lost]))
    }
  }

  pigeonhole(
    half_turn_members(stations, point, start),
    index => index,
    failed.map(lost => Int(lost)),
  )
}

proof fn no_outage_is_below(stations: [Point], failed: [Size], point: Point, depth: Int) {
  require terms.has_depth(stations, point, depth), terms.is_exposed(stations, failed, point)
  claim failed.size >= depth

  start = lost_start(stations, failed, point)
  exposure_takes_half_turn(stations, failed, point)
  outage_holds_half_turn(stations, failed, point, start)
  half_turn_counts_side(stations, point, start)
}

// Whether the outage takes the stations in a half turn, and no others.
spec fn is_half_turn(stations: [Point], failed: [Size], point: Point, start: Offset) -> Bool {
  every index, station in stations {
    start.half_turn_has(point.to(station)) == terms.is_lost(failed, index)
  }
}

// A station is never in its own half turn, but one of two at different angles is in the other's.
proof fn outages_differ(fan: Fan, a: Offset, b: Offset, from_a: [Size], from_b: [Size]) {
  require fan.spokes.has(a), fan.spokes.has(b), a.is_before(b)
  require is_half_turn(fan.stations, from_a, fan.center, a)
  require is_half_turn(fan.stations, from_b, fan.center, b)
  claim from_a != from_b

  prove any station in fan.stations { fan.center.to(station) == a }
  prove any station in fan.stations { fan.center.to(station) == b }
  prove not a.half_turn_has(a) and not b.half_turn_has(b)
  prove a.half_turn_has(b) or b.half_turn_has(a)
}

// An outage that takes in another, and is no larger, is that one.
proof fn same_outage(stations: [Point], inner: [Size], outer: [Size]) {
  require terms.names_stations_once(stations, inner), terms.names_stations_once(stations, outer)
  require outer.size <= inner.size, every index in inner { terms.is_lost(outer, index) }
  claim inner == outer

  pigeonhole(inner, index => index, outer)
  same_members_sorted(inner, outer, (a, b) => a < b)
}

proof fn more_losses_still_expose(stations: [Point], point: Point, failed: [Size], outage: [Size]) {
  require terms.is_exposed(stations, outage, point), terms.includes(failed, outage)
  claim terms.is_exposed(stations, failed, point)
}

// An outage with none to spare includes no other that exposes the point.
proof fn outage_includes_only_itself(
  stations: [Point],
  point: Point,
  outer: [Size],
  inner: [Size],
) {
  require terms.names_stations_once(stations, inner), terms.names_stations_once(stations, outer)
  require terms.has_none_to_spare(stations, outer, point), terms.includes(outer, inner)
  require terms.is_exposed(stations, inner, point)
  claim inner == outer

  prove every back in outer { terms.is_lost(inner, back) } by {
    if not terms.is_lost(inner, back) {
      more_losses_still_expose(stations, point, outer.filter(lost => lost != back), inner)
    }
  }

  same_members_sorted(inner, outer, (a, b) => a < b)
}

proof fn none_is_left_out(stations: [Point], point: Point, limit: Int, outages: [Outage]) {
  require outages.all_distinct(outage => outage)
  require every outage in outages { terms.is_outage_within(stations, point, limit, outage) }
  require every failed: List<Size> {
    if failed.size <= limit and terms.is_exposed(stations, failed, point) {
      any outage in outages { terms.includes(failed, outage) }
    }
  }

  claim terms.are_outages_within(stations, point, limit, outages)

  prove every failed: List<Size> {
    if terms.is_outage_within(stations, point, limit, failed) { outages.has(failed) }
  } by {
    if outages.find_where(outage => terms.includes(failed, outage)) is some(found) {
      outage_includes_only_itself(stations, point, failed, outages[found])
    }
  }
}

proof fn outages_at_depth_are_smallest(
  stations: [Point],
  point: Point,
  limit: Int,
  outages: [Outage],
) {
  require stations.size <= Size.max_items()
  require terms.are_outages_within(stations, point, limit, outages)
  claim if limit == terms.depth(stations, point) {
    terms.are_smallest_outages(stations, point, outages)
  }

  if limit != terms.depth(stations, point) { return }
  terms.depth_exists(stations, point)
  depth_counts_failures(stations, point, limit)
  prove every outage in outages { outage.size == limit } by {
    no_outage_is_below(stations, outage, point, limit)
  }

  prove every failed: List<Size> {
    if terms.names_stations_once(stations, failed)
        and terms.is_exposed(stations, failed, point)
        and failed.size <= limit {
      outages.has(failed)
    }
  } by {
    if outages.find_where(outage => terms.includes(failed, outage)) is some(found) {
      same_outage(stations, outages[found], failed)
    }
  }
}

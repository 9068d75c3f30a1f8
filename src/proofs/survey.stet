// Half turns and the sides of lines give the same least count: every side holds a half turn that
// starts at a station, and every half turn is a side.
part of survey

// The station that's furthest left among those that are off a side.
spec fn last_off_side(side: Side, stations: [Point], point: Point) -> Point? {
  claim if result is some(found) { stations.has(found) and lean(side, point.to(found)) < 0 }
  claim if result is none {
    every station in stations { lean(side, point.to(station)) >= 0 }
  }

  last = try stations.last()
  earlier = last_off_side(side, stations[..stations.size - 1], point)
  if lean(side, point.to(last)) >= 0 { return earlier }
  if earlier is some(found) and point.to(found).cross(point.to(last)) <= 0 { earlier } else { last }
}

proof fn none_is_further_left(
  side: Side,
  stations: [Point],
  point: Point,
  found: Point,
  index: Int,
) {
  require last_off_side(side, stations, point) == found
  require 0 <= index < stations.size, lean(side, point.to(stations[index])) < 0
  claim point.to(found).cross(point.to(stations[index])) <= 0

  rest = stations[..stations.size - 1]
  if index < rest.size and last_off_side(side, rest, point) is some(earlier) {
    none_is_further_left(side, rest, point, earlier, index)
    hull.off_side_order(side, point.to(found), point.to(earlier), point.to(stations[index]))
  }
}

spec fn no_half_turn_is_below(stations: [Point], point: Point, depth: Int) -> Bool {
  depth <= stations.size and every station in stations {
    station == point or half_turn_count(stations, point, point.to(station)) >= depth
  }
}

proof fn no_side_is_below(stations: [Point], point: Point, depth: Int, side: Side) {
  require no_half_turn_is_below(stations, point, depth)
  claim terms.count_on(side, stations, point) >= depth

  if last_off_side(side, stations, point) is some(found) {
    start = point.to(found)
    prove every index, station in stations {
      if lean(side, point.to(station)) < 0 { not start.half_turn_has(point.to(station)) }
    } by {
      none_is_further_left(side, stations, point, found, index)
      hull.off_side_pair(side, start, point.to(station))
    }

    prove half_turn_count(stations, point, start) <= terms.count_on(side, stations, point)
  }
}

// The left side of the line along `start`, once that's turned by less than any angle on the plane.
spec fn side_past(start: Offset) -> Side {
  Side { x: -start.y * (1 << 124) - start.x, y: start.x * (1 << 124) - start.y }
}

pub proof fn least_half_turn_is_depth(stations: [Point], point: Point, start: Offset, depth: Int) {
  require no_half_turn_is_below(stations, point, depth)
  require not start.is_zero(), half_turn_count(stations, point, start) <= depth
  claim terms.has_depth(stations, point, depth) and terms.depth(stations, point) == depth
  claim half_turn_count(stations, point, start) == depth
  prove every side: Side { terms.count_on(side, stations, point) >= depth } by {
    no_side_is_below(stations, point, depth, side)
  }

  half_turn_counts_side(stations, point, start)
}

proof fn half_turn_counts_side(stations: [Point], point: Point, start: Offset) {
  claim half_turn_count(stations, point, start) == terms.count_on(side_past(start), stations, point)
  claim start.is_zero() or terms.is_proper(side_past(start))
  prove every station in stations {
    start.half_turn_has(point.to(station)) == (terms.height(side_past(start), point, station) >= 0)
  }
}

proof fn losing_half_turn_exposes(stations: [Point], point: Point, start: Offset, failed: [Size]) {
  require every i, station in stations {
    if start.half_turn_has(point.to(station)) {
      any lost in failed { lost == i }
    }
  }

  claim terms.is_exposed(stations, failed, point)

  terms.empty_side_exposes(side_past(start), stations, failed, point)
}

// Whether `starts` has the angle of every station whose half turn holds just `depth` stations.
spec fn has_every_weak_start(
  stations: [Point],
  point: Point,
  depth: Int,
  starts: [Offset],
) -> Bool {
  every station in stations {
    station == point or is_covered(stations, point, depth, starts, point.to(station))
  }
}

spec fn is_covered(
  stations: [Point],
  point: Point,
  depth: Int,
  starts: [Offset],
  spoke: Offset,
) -> Bool {
  half_turn_count(stations, point, spoke) > depth
    or any start in starts { start.has_angle_of(spoke) }
}

pub proof fn no_half_turn_is_shallower(stations: [Point], point: Point, start: Offset) {
  claim half_turn_count(stations, point, start) >= terms.depth(stations, point)

  terms.depth_exists(stations, point)
  half_turn_counts_side(stations, point, start)
}

// Whether the site is in all the emptiest half turns that start past a station.
pub spec fn is_in_all_emptiest(stations: [Point], point: Point, site: Point) -> Bool {
  every station in stations {
    station == point
      or half_turn_count(stations, point, point.to(station)) != terms.depth(stations, point)
      or point.to(station).half_turn_has(point.to(site))
  }
}

// Each of those has the angle of a weak start, and so holds whatever they all hold.
proof fn weak_starts_cover_emptiest(survey: Survey, site: Point) {
  require every start in survey.weak_starts { start.half_turn_has(survey.fan.center.to(site)) }
  claim is_in_all_emptiest(survey.fan.stations, survey.fan.center, site)

  (stations, point) = (survey.fan.stations, survey.fan.center)
  prove every station in stations {
    if station != point and half_turn_count(stations, point, point.to(station)) == survey.depth {
      point.to(station).half_turn_has(point.to(site))
    }
  } by {
    if survey.weak_starts.first_where(start => start.has_angle_of(point.to(station)))
        is some(weak) {
      plane.same_angle_same_half_turn(weak, point.to(station), point.to(site))
    }
  }
}

// A site leaves the depth as it is if it misses one of the emptiest half turns.
pub proof fn depth_stays(stations: [Point], point: Point, site: Point, start: Offset) {
  require not start.is_zero(), not start.half_turn_has(point.to(site))
  require half_turn_count(stations, point, start) == terms.depth(stations, point)
  claim terms.depth(stations + [site], point) == terms.depth(stations, point)

  terms.depth_exists(stations, point)
  half_turn_counts_side(stations + [site], point, start)
  prove terms.has_depth(stations + [site], point, terms.depth(stations, point))
}

// A site adds 1 to the depth if it's in all the emptiest half turns that start past a station, and
// the one that starts past the site itself isn't among the emptiest.
pub proof fn depth_rises(stations: [Point], point: Point, site: Point) {
  spec depth = terms.depth(stations, point)

  require is_in_all_emptiest(stations, point, site)
  require site == point or half_turn_count(stations, point, point.to(site)) != depth

  claim terms.depth(stations + [site], point) == depth + 1

  terms.depth_exists(stations, point)
  prove every station in stations + [site] {
    station == point or half_turn_count(stations + [site], point, point.to(station)) > depth
  } by {
    half_turn_counts_side(stations, point, point.to(station))
  }

  prove every side: Side { terms.count_on(side, stations + [site], point) > depth } by {
    no_side_is_below(stations + [site], point, depth + 1, side)
  }

  prove terms.has_depth(stations + [site], point, depth + 1)
}

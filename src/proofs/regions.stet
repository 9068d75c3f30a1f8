// Of the ground that has some depth, the chords and the box that leave out that many stations keep
// just what's deeper.
part of regions

spec fn picks_deeper_ground(stations: [Point], bound: Convex, depth: Int) -> Bool {
  every spot: Spot {
    (bound.has(spot) and is_as_deep(stations, spot, depth)) == is_as_deep(stations, spot, depth + 1)
  }
}

spec fn count_left_out(stations: [Point], start: Point, end: Point) -> Int {
  opaque

  claim result >= 0

  stations.count(station => hull.is_left_out(start, end, station))
}

proof fn half_turn_counts_left_out(stations: [Point], start: Point, end: Point) {
  claim fan.half_turn_count(stations, end, end.to(start))
    == stations.count(station => hull.is_left_out(start, end, station))
      + stations.size
      - fan.unsorted_spokes(stations, end).size

  if stations.last() is some(last) {
    prove if last == end { end.to(start).half_turn_has(end.to(last)) }
    half_turn_counts_left_out(stations[..stations.size - 1], start, end)
  }
}

spec fn all_leave_out(stations: [Point], chords: [Chord], left_out: Int) -> Bool {
  every chord in chords {
    chord.from < stations.size
      and chord.to < stations.size
      and count_left_out(stations, stations[chord.from], stations[chord.to]) == left_out
  }
}

spec fn is_missing(stations: [Point], chords: [Chord], left_out: Int, from: Int, to: Int) -> Bool {
  0 <= from < stations.size
    and 0 <= to < stations.size
    and stations[from] != stations[to]
    and count_left_out(stations, stations[from], stations[to]) == left_out
    and every chord in chords { chord.from != from or chord.to != to }
}

// Whether these are all the chords that leave out so many stations, and no others.
spec fn are_chords(stations: [Point], chords: [Chord], left_out: Int) -> Bool {
  all_leave_out(stations, chords, left_out) and every to in 0..stations.size {
    every from in 0..stations.size { not is_missing(stations, chords, left_out, from, to) }
  }
}

// Whether the chords before the next one are each in the right list.
spec fn are_filed(stations: [Point], lists: [List<Chord>], next_to: Int, next_from: Int) -> Bool {
  lists.size == stations.size and every left_out, chords in lists {
    all_leave_out(stations, chords, left_out) and every to in 0..stations.size {
      every from in 0..stations.size {
        if to < next_to or (to == next_to and from < next_from) {
          not is_missing(stations, chords, left_out, from, to)
        }
      }
    }
  }
}

spec fn is_within(stations: [Point], chords: [Chord], spot: Spot) -> Bool {
  every chord in chords {
    chord.from < stations.size
      and chord.to < stations.size
      and height(left_of(stations[chord.from], stations[chord.to]), spot) >= 0
  }
}

spec fn are_in_order(sorted: [Coordinate], values: [Coordinate]) -> Bool {
  is_permutation(sorted, values) and sorted.sorted((a, b) => a < b)
}

// Whether the spot has more than this many stations to its north, south, east and west.
spec fn is_squarely_deeper(stations: [Point], spot: Spot, depth: Int) -> Bool {
  spot.scale > 0
    and count_at(Side { x: 0, y: 1 }, stations, spot) > depth
    and count_at(Side { x: 0, y: -1 }, stations, spot) > depth
    and count_at(Side { x: 1, y: 0 }, stations, spot) > depth
    and count_at(Side { x: -1, y: 0 }, stations, spot) > depth
}

proof fn box_counts_square_sides(
  stations: [Point],
  xs: [Coordinate],
  ys: [Coordinate],
  spot: Spot,
  left_out: Int,
) {
  require 0 <= left_out < stations.size, xs.size == stations.size, ys.size == stations.size
  require are_in_order(xs, stations.map(station => station.x))
  require are_in_order(ys, stations.map(station => station.y))
  claim is_squarely_deeper(stations, spot, left_out) == convex.is_in_box(
    Point { x: xs[left_out], y: ys[left_out] },
    Point { x: xs[stations.size - 1 - left_out], y: ys[stations.size - 1 - left_out] },
    spot,
  )

  if spot.scale <= 0 { return }
  rank_counts_values(xs, spot.x, spot.scale, left_out)
  rank_counts_values(ys, spot.y, spot.scale, left_out)
  count_by_coordinate(
    Side { x: 1, y: 0 },
    stations,
    spot,
    xs,
    station => station.x,
    x => x * spot.scale >= spot.x,
  )
  count_by_coordinate(
    Side { x: -1, y: 0 },
    stations,
    spot,
    xs,
    station => station.x,
    x => x * spot.scale <= spot.x,
  )
  count_by_coordinate(
    Side { x: 0, y: 1 },
    stations,
    spot,
    ys,
    station => station.y,
    y => y * spot.scale >= spot.y,
  )
  count_by_coordinate(
    Side { x: 0, y: -1 },
    stations,
    spot,
    ys,
    station => station.y,
    y => y * spot.scale <= spot.y,
  )
}

proof fn count_by_coordinate(
  side: Side,
  stations: [Point],
  spot: Spot,
  values: [Coordinate],
  coordinate: fn(Point) -> Coordinate,
  is_on_side: fn(Coordinate) -> Bool,
) {
  require is_permutation(values, stations.map(coordinate))
  require every station in stations {
    is_on(side, spot, spot_at(station)) == is_on_side(coordinate(station))
  }

  claim count_at(side, stations, spot) == values.count(is_on_side)
}

proof fn rank_counts_values(sorted: [Coordinate], limit: Int, scale: Int, rank: Int) {
  require sorted.sorted((a, b) => a < b), scale > 0, 0 <= rank < sorted.size
  claim (sorted[rank] * scale <= limit)
      == (sorted.count(value => value * scale <= limit) > rank) by {
    first_ones_count(sorted, value => value * scale <= limit, rank)
  }

  claim (sorted[sorted.size - 1 - rank] * scale >= limit)
      == (sorted.count(value => value * scale >= limit) > rank) by {
    first_ones_count(sorted, value => value * scale < limit, sorted.size - 1 - rank)
  }
}

proof fn first_ones_count(values: [Coordinate], is_low: fn(Coordinate) -> Bool, rank: Int) {
  require 0 <= rank < values.size
  require every i in 0..values.size {
    every j in 0..i { is_low(values[j]) or not is_low(values[i]) }
  }

  claim is_low(values[rank]) == (values.count(is_low) > rank)
}

// Beyond a chord, the side that faces away from it only has stations that the chord leaves out.
proof fn chord_keeps_deeper_ground(
  stations: [Point],
  start: Point,
  end: Point,
  spot: Spot,
  depth: Int,
) {
  require is_as_deep(stations, spot, depth), count_left_out(stations, start, end) < depth
  claim height(left_of(start, end), spot) >= 0

  if height(left_of(start, end), spot) >= 0 { return }
  outward = Side { x: end.y - start.y, y: start.x - end.x }
  prove every station in stations {
    if is_on(outward, spot, spot_at(station)) { hull.is_left_out(start, end, station) }
  }
}

// If a side had too few stations, an edge or the box of all the others would rule the spot out.
proof fn side_is_deeper(stations: [Point], chords: [Chord], spot: Spot, depth: Int, side: Side) {
  require is_as_deep(stations, spot, depth), is_squarely_deeper(stations, spot, depth)
  require are_chords(stations, chords, depth), is_within(stations, chords, spot)
  claim count_at(side, stations, spot) > depth

  if count_at(side, stations, spot) > depth { return }
  others = stations.filter(station => not is_on(side, spot, spot_at(station)))
  prove every start in others {
    every end in others {
      if hull.is_edge(others, start, end) { height(left_of(start, end), spot) >= 0 }
    }
  } by {
    prove every station in stations {
      if hull.is_left_out(start, end, station) { is_on(side, spot, spot_at(station)) }
    }

    prove count_left_out(stations, start, end) <= count_at(side, stations, spot)
    if count_left_out(stations, start, end) < depth {
      chord_keeps_deeper_ground(stations, start, end, spot, depth)
    } else if stations.find(start) is some(from) and stations.find(end) is some(to) {
      prove not is_missing(stations, chords, depth, from, to)
    }
  }

  hull.square_side_is_empty(side, others, spot)
  prove every square: Side {
    if hull.is_square(square) and hull.are_off(square, others, spot) { false }
  } by {
    // The square side has no station that this side lacks.
    prove every station in stations {
      if is_on(square, spot, spot_at(station)) { is_on(side, spot, spot_at(station)) }
    }

    // That's too few for a spot that's in the box.
    prove count_at(square, stations, spot) <= count_at(side, stations, spot)
  }
}

proof fn chords_and_box_decide(stations: [Point], chords: [Chord], spot: Spot, depth: Int) {
  require is_as_deep(stations, spot, depth), are_chords(stations, chords, depth)
  claim is_as_deep(stations, spot, depth + 1)
    == (is_squarely_deeper(stations, spot, depth) and is_within(stations, chords, spot))

  if is_as_deep(stations, spot, depth + 1) {
    prove every chord in chords {
      height(left_of(stations[chord.from], stations[chord.to]), spot) >= 0
    } by {
      chord_keeps_deeper_ground(stations, stations[chord.from], stations[chord.to], spot, depth + 1)
    }
  } else if is_squarely_deeper(stations, spot, depth) and is_within(stations, chords, spot) {
    prove every side: Side { count_at(side, stations, spot) > depth } by {
      side_is_deeper(stations, chords, spot, depth, side)
    }
  }
}

proof fn none_is_deeper_than_all(stations: [Point]) {
  claim every spot: Spot { not is_as_deep(stations, spot, stations.size + 1) }
}

proof fn shape_is_region(stations: [Point], shape: Convex, corners: [Point], depth: Int) {
  require every spot: Spot { shape.has(spot) == is_as_deep(stations, spot, depth) }
  require not shape.is_empty(), terms.are_nearest(corners, shape.exact_corners())
  claim terms.are_region_corners(stations, corners, depth)

  outline = Outline { corners: shape.exact_corners() }
  prove every spot: Spot { terms.is_in_hull(outline.corners, spot) == shape.has(spot) } by {
    convex.corners_span_shape(shape, spot)
  }
}

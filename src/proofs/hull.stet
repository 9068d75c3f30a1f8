part of hull

pub spec fn lean(side: Side, offset: Offset) -> Int { side.x * offset.x + side.y * offset.y }

// Of two offsets that are both off a side, the one further left starts a half turn without the
// other.
pub proof fn off_side_pair(side: Side, a: Offset, b: Offset) {
  require lean(side, a) < 0, lean(side, b) < 0, a.cross(b) <= 0
  claim not a.half_turn_has(b)
  prove a.dot(b) * lean(side, a) + a.cross(b) * (side.y * a.x - side.x * a.y)
    == a.dot(a) * lean(side, b)
  prove a.dot(a) > 0
}

pub proof fn off_side_order(side: Side, a: Offset, b: Offset, c: Offset) {
  require lean(side, a) < 0, lean(side, b) < 0, lean(side, c) < 0
  require a.cross(b) <= 0, b.cross(c) <= 0
  claim a.cross(c) <= 0

  // In this identity, the signs of two products settle that of the third.
  plane.turns_add_up(a, b, c, side.x, side.y)
  negative_factor(a.cross(b), lean(side, c))
  negative_factor(b.cross(c), lean(side, a))
  negative_factor(a.cross(c), lean(side, b))
}

proof fn negative_factor(value: Int, factor: Int) {
  require factor < 0
  claim (value * factor >= 0) == (value <= 0)
}

// A point that none of the others beats.
spec fn unbeaten(points: [Point], beats: fn(Point, Point) -> Bool) -> Point {
  require not points.is_empty(), every point in points { not beats(point, point) }
  require every a in points {
    every b in points {
      every c in points {
        if beats(a, b) and beats(b, c) { beats(a, c) }
      }
    }
  }

  claim points.has(result) and every point in points { not beats(point, result) }

  last = points[points.size - 1]
  if points.size == 1 { return last }
  earlier = unbeaten(points[..points.size - 1], beats)
  if beats(last, earlier) { last } else { earlier }
}

// The side, turned by less than any angle on the plane, so that no two points are level in it.
spec fn untied(side: Side) -> Side {
  opaque

  claim every offset: Offset { offset.is_zero() or lean(result, offset) != 0 }
  claim every offset: Offset {
    if lean(side, offset) > 0 { lean(result, offset) > 0 }
  }

  Side { x: side.x * (1 << 124) + 1, y: side.y * (1 << 124) + (1 << 61) }
}

spec fn highest(side: Side, points: [Point]) -> Point {
  opaque

  require not points.is_empty()
  claim points.has(result)
  claim every point in points { point == result or lean(untied(side), result.to(point)) < 0 }

  unbeaten(points, (a, b) => lean(untied(side), b.to(a)) > 0)
}

spec fn square_away(point: Point, spot: Spot) -> Side {
  opaque

  claim is_square(result)
  claim reach(result, point, spot) > 0
    or (spot.x == point.x * spot.scale and spot.y == point.y * spot.scale)

  if spot.x != point.x * spot.scale {
    Side { x: (spot.x - point.x * spot.scale).sign(), y: 0 }
  } else {
    Side { x: 0, y: if spot.y > point.y * spot.scale { 1 } else { -1 } }
  }
}

spec fn are_below(side: Side, points: [Point], top: Point) -> Bool {
  not points.is_empty() and every point in points { lean(side, top.to(point)) < 0 }
}

// Seen from the top, turning left is transitive, and so is being in line.
proof fn turns_below(side: Side, a: Offset, b: Offset, c: Offset) {
  require lean(side, a) < 0, lean(side, b) < 0, lean(side, c) < 0
  require a.cross(b) >= 0, b.cross(c) >= 0
  claim a.cross(c) >= 0 and (a.cross(c) == 0) == (a.cross(b) == 0 and b.cross(c) == 0)

  off_side_order(side, c, b, a)
  if a.cross(c) == 0 { off_side_order(side, a, c, b) }
}

// The hull's corners on either side of its top one, going counterclockwise.
spec fn previous_corner(side: Side, points: [Point], top: Point) -> Point {
  opaque

  require are_below(side, points, top)
  claim points.has(result) and every point in points { not is_left_out(result, top, point) }

  prove every a in points {
    every b in points {
      every c in points {
        if top.to(b).cross(top.to(a)) > 0 and top.to(c).cross(top.to(b)) > 0 {
          top.to(c).cross(top.to(a)) > 0
        }
      }
    }
  } by {
    turns_below(side, top.to(c), top.to(b), top.to(a))
  }

  found = unbeaten(points, (a, b) => top.to(b).cross(top.to(a)) > 0)
  prove every point in points { not is_left_out(found, top, point) } by {
    off_side_pair(side, top.to(found), top.to(point))
  }

  found
}

spec fn next_corner(side: Side, points: [Point], top: Point) -> Point {
  opaque

  require are_below(side, points, top)
  claim points.has(result) and every point in points { not is_left_out(top, result, point) }

  prove every a in points {
    every b in points {
      every c in points {
        if comes_first(side, top, a, b) and comes_first(side, top, b, c) {
          comes_first(side, top, a, c)
        }
      }
    }
  } by {
    turns_below(side, top.to(a), top.to(b), top.to(c))
  }

  found = unbeaten(points, (a, b) => comes_first(side, top, a, b))
  prove every point in points { not is_left_out(top, found, point) } by {
    later_point_is_kept(side, top, found, point)
  }

  found
}

// Whether `a` is to the right of `b` as seen from the top, or in line and further away.
spec fn comes_first(side: Side, top: Point, a: Point, b: Point) -> Bool {
  top.to(a).cross(top.to(b)) > 0 or (top.to(a).cross(top.to(b)) == 0 and lean(side, b.to(a)) < 0)
}

proof fn later_point_is_kept(side: Side, top: Point, end: Point, point: Point) {
  require lean(side, top.to(end)) < 0, not comes_first(side, top, point, end)
  claim not is_left_out(top, end, point)

  (back, on) = (end.to(top), end.to(point))
  if point != end and back.cross(on) == 0 {
    prove times(back.dot(on), lean(side, on)) - times(back.cross(on), side.y * on.x - side.x * on.y)
      == times(on.dot(on), lean(side, back))
  }
}

// How far the spot is into that side of a line through the point, times the spot's scale.
spec fn reach(side: Side, point: Point, spot: Spot) -> Int {
  side.x * (spot.x - point.x * spot.scale) + side.y * (spot.y - point.y * spot.scale)
}

// A spot above the top is only inside both edges there if they lie along one line, which has the
// spot on it. All the points are then behind the top.
proof fn flat_hull_is_behind(
  side: Side,
  other: Side,
  spot: Spot,
  top: Point,
  next: Point,
  previous: Point,
  point: Point,
) {
  require spot.scale > 0, reach(side, top, spot) > 0, reach(other, top, spot) > 0
  require lean(untied(side), top.to(next)) < 0,
    lean(untied(side), top.to(previous)) < 0,
    lean(untied(side), top.to(point)) < 0
  require not is_left_out(top, next, point), not is_left_out(previous, top, point)
  require height(left_of(top, next), spot) >= 0, height(left_of(previous, top), spot) >= 0
  claim not is_on(other, spot, spot_at(point))

  (a, b, c) = (top.to(next), top.to(point), top.to(previous))
  turns_below(untied(side), a, b, c)
  wedge_adds_up(side, spot, top, next, previous)
  prove a.cross(c) == 0  // The two edges lie along one line.
  wedge_adds_up(untied(side), spot, top, next, previous)
  prove height(left_of(top, next), spot) == 0  // The spot is on that line.
  in_line_leans_alike(side, other, a, spot.x - top.x * spot.scale, spot.y - top.y * spot.scale)
  in_line_leans_alike(untied(side), other, a, b.x, b.y)
  prove times(lean(other, b), spot.scale) <= 0
}

proof fn wedge_adds_up(side: Side, spot: Spot, top: Point, next: Point, previous: Point) {
  claim times(top.to(next).cross(top.to(previous)), reach(side, top, spot))
    == times(height(left_of(top, next), spot), lean(side, top.to(previous)))
      + times(height(left_of(previous, top), spot), lean(side, top.to(next)))
}

proof fn in_line_leans_alike(side: Side, other: Side, offset: Offset, x: Int, y: Int) {
  require offset.x * y == offset.y * x
  claim times(lean(side, offset), other.x * x + other.y * y)
    == times(lean(other, offset), side.x * x + side.y * y)
}

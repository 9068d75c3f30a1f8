// Facts about points that are all off one side of a line. Only proofs use this module.
import ./half_planes { height, left_of, times }
import ./plane { Offset, Point }
import ./terms { Side, Spot, is_on, spot_at }

part proofs/hull

// Whether a point is to the right of the line from `start` to `end`, or on it and past `end`.
pub spec fn is_left_out(start: Point, end: Point, point: Point) -> Bool {
  point != end and end.to(start).half_turn_has(end.to(point))
}

pub spec fn is_edge(points: [Point], start: Point, end: Point) -> Bool {
  start != end and every point in points { not is_left_out(start, end, point) }
}

pub spec fn are_off(side: Side, points: [Point], spot: Spot) -> Bool {
  every point in points { not is_on(side, spot, spot_at(point)) }
}

// Whether the side faces north, south, east or west.
pub spec fn is_square(side: Side) -> Bool { side.x.abs() + side.y.abs() == 1 }

// A spot that's outside the hull, but inside all its edges, is past the end of a hull that's flat.
// So a side that faces north, south, east or west shows that it's outside.
pub proof fn square_side_is_empty(side: Side, points: [Point], spot: Spot) {
  require spot.scale > 0, not points.is_empty(), are_off(side, points, spot)
  require every start in points {
    every end in points {
      if is_edge(points, start, end) { height(left_of(start, end), spot) >= 0 }
    }
  }

  claim any square: Side { is_square(square) and are_off(square, points, spot) }

  top = highest(side, points)
  square = square_away(top, spot)
  prove reach(side, top, spot) > 0
  prove reach(square, top, spot) > 0
  others = points.filter(point => point != top)
  if not others.is_empty() {
    (next, previous) =
      (next_corner(untied(side), others, top), previous_corner(untied(side), others, top))
    prove is_edge(points, top, next) and is_edge(points, previous, top)
    prove every point in others { not is_on(square, spot, spot_at(point)) } by {
      flat_hull_is_behind(side, square, spot, top, next, previous, point)
    }
  }
}

// All that's needed about three lines comes from one identity, and the signs of its terms.
part of half_planes

proof fn signs_add_up(a: HalfPlane, b: HalfPlane, c: HalfPlane, spot: Spot) {
  require spot.scale > 0
  claim turn(b, a) == -turn(a, b) and turn(c, b) == -turn(b, c) and turn(a, c) == -turn(c, a)
  claim times(turn(a, b), height(c, spot))
      + times(turn(b, c), height(a, spot))
      + times(turn(c, a), height(b, spot))
    == times(spot.scale, height(c, crossing(a, b)))
}

// A product, of which a proof needs only the sign.
pub spec fn times(a: Int, b: Int) -> Int {
  opaque

  claim (result == 0) == (a == 0 or b == 0)
  claim (result > 0) == ((a > 0 and b > 0) or (a < 0 and b < 0))

  a * b
}

// A half-plane whose angle is between two others holds all their wedge, if it holds the tip.
pub proof fn tip_decides(a: HalfPlane, middle: HalfPlane, b: HalfPlane, spot: Spot) {
  require turn(a, b) > 0, not middle.along.is_zero(), plane.go_round(a.along, middle.along, b.along)
  require height(middle, crossing(a, b)) >= 0
  require spot.scale > 0, height(a, spot) >= 0, height(b, spot) >= 0
  claim height(middle, spot) >= 0

  plane.left_turn_splits(a.along, middle.along, b.along)  // Neither part is a right turn.
  signs_add_up(a, b, middle, spot)
}

// An edge that runs out of a half-plane meets its line at a left turn, and one that runs in leaves
// its line at a left turn.
pub proof fn lost_tip_turns(a: HalfPlane, b: HalfPlane, kept: HalfPlane, inside: Spot) {
  require turn(a, b) > 0, height(kept, crossing(a, b)) < 0
  require inside.scale > 0,
    height(kept, inside) >= 0,
    height(a, inside) >= 0,
    height(b, inside) >= 0
  claim if height(a, inside) == 0 { turn(a, kept) > 0 }
  claim if height(b, inside) == 0 { turn(kept, b) > 0 }

  signs_add_up(a, b, kept, inside)
}

// Where an edge is cut, the new corner is between its ends, and so in whatever holds them both.
pub proof fn cut_is_between(
  edge: HalfPlane,
  kept: HalfPlane,
  other: HalfPlane,
  inside: Spot,
  outside: Spot,
) {
  require inside.scale > 0, height(edge, inside) == 0, height(kept, inside) >= 0
  require outside.scale > 0, height(edge, outside) == 0, height(kept, outside) < 0
  require height(other, inside) >= 0, height(other, outside) >= 0
  claim if turn(edge, kept) > 0 { height(other, crossing(edge, kept)) >= 0 } by {
    signs_add_up(edge, kept, other, inside)
    signs_add_up(edge, kept, other, outside)
  }

  claim if turn(kept, edge) > 0 { height(other, crossing(kept, edge)) >= 0 } by {
    signs_add_up(kept, edge, other, inside)
    signs_add_up(kept, edge, other, outside)
  }
}

// A new edge runs from `before` to `after`. The corner of a and b, further round, is on its inside.
pub proof fn far_corner_is_kept(
  before: HalfPlane,
  kept: HalfPlane,
  after: HalfPlane,
  a: HalfPlane,
  b: HalfPlane,
) {
  require turn(before, kept) > 0, turn(kept, after) > 0, turn(a, b) > 0
  require plane.go_round(a.along, before.along, kept.along), not a.along.has_angle_of(before.along)
  require plane.go_round(kept.along, after.along, b.along), not after.along.has_angle_of(b.along)
  require height(before, crossing(a, b)) >= 0, height(after, crossing(a, b)) >= 0
  require height(a, crossing(before, kept)) >= 0, height(b, crossing(before, kept)) >= 0
  require height(b, crossing(kept, after)) >= 0
  claim height(kept, crossing(a, b)) >= 0

  if turn(a, kept) > 0 {
    prove turn(a, before) > 0
    signs_add_up(before, kept, a, crossing(a, b))
  } else if turn(kept, b) > 0 {
    prove turn(after, b) > 0
    signs_add_up(kept, after, b, crossing(a, b))
  } else {
    signs_add_up(a, b, kept, crossing(before, kept))
  }
}

// The tip of a wedge is its highest spot, if the way in rises and the way out falls.
pub proof fn tip_is_highest(a: HalfPlane, b: HalfPlane, side: Side, spot: Spot) {
  require turn(a, b) > 0, rise(side, a) >= 0, rise(side, b) <= 0
  require height(a, spot) >= 0, height(b, spot) >= 0
  claim terms.is_on(side, spot, crossing(a, b))

  climb_to_tip(a, b, side, spot)
}

// Positive if the line runs into that side.
pub spec fn rise(side: Side, line: HalfPlane) -> Int {
  opaque

  side.x * line.along.x + side.y * line.along.y
}

// Among lines that all rise or all fall, two left turns make a left turn.
pub proof fn left_turns_join(side: Side, a: HalfPlane, b: HalfPlane, c: HalfPlane) {
  require rise(side, a).sign() == rise(side, b).sign(),
    rise(side, b).sign() == rise(side, c).sign(),
    rise(side, a) != 0
  require turn(a, b) >= 0, turn(b, c) > 0
  claim turn(a, c) > 0

  prove times(turn(a, c), rise(side, b))
    == times(turn(a, b), rise(side, c)) + times(turn(b, c), rise(side, a))
}

pub spec fn inward(half_plane: HalfPlane) -> Side {
  Side { x: -half_plane.along.y, y: half_plane.along.x }
}

pub proof fn further_in_is_inside(half_plane: HalfPlane, spot: Spot, other: Spot) {
  require spot.scale > 0, other.scale > 0, terms.is_on(inward(half_plane), spot, other)
  require height(half_plane, spot) >= 0
  claim height(half_plane, other) >= 0

  prove times(height(half_plane, other), spot.scale) >= times(height(half_plane, spot), other.scale)
}

// A spot that's on two lines is where they cross, though its scale may differ.
pub proof fn lines_cross_once(a: HalfPlane, b: HalfPlane, side: Side, spot: Spot) {
  require height(a, spot) == 0, height(b, spot) == 0
  claim terms.is_on(side, spot, crossing(a, b))
}

proof fn climb_to_tip(a: HalfPlane, b: HalfPlane, side: Side, spot: Spot) {
  claim (side.x * crossing(a, b).x + side.y * crossing(a, b).y) * spot.scale
      - (side.x * spot.x + side.y * spot.y) * crossing(a, b).scale
    == times(rise(side, a), height(b, spot)) - times(rise(side, b), height(a, spot))
}

pub proof fn hull_is_inside(half_plane: HalfPlane, corners: [Spot], spot: Spot) {
  require every corner in corners { corner.scale > 0 and height(half_plane, corner) >= 0 }
  require terms.is_in_hull(corners, spot)
  claim height(half_plane, spot) >= 0

  outward = Side { x: half_plane.along.y, y: -half_plane.along.x }
  if corners.first_where(corner => terms.is_on(outward, spot, corner)) is some(outer) {
    further_in_is_inside(half_plane, outer, spot)
  }
}

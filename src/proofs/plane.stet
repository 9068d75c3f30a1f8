part of plane

// Among offsets on one side of a line, turning left is transitive. This is the identity behind
// that, where (x, y) is the line's normal.
pub proof fn turns_add_up(a: Offset, b: Offset, c: Offset, x: Int, y: Int) {
  claim a.cross(c) * (x * b.x + y * b.y)
    == a.cross(b) * (x * c.x + y * c.y) + b.cross(c) * (x * a.x + y * a.y)
}

// Angles are in a proper order, as sorting and binary search need.
pub proof fn angle_order(a: Offset, b: Offset, c: Offset) {
  require not a.is_zero(), not b.is_zero(), not c.is_zero()
  claim not (a.is_before(b) and b.is_before(a))
  claim if a.is_before(c) { a.is_before(b) or b.is_before(c) }
}

// A half turn is a range of angles, which passes through east unless its start is northern.
pub proof fn half_turn_by_angle(start: Offset, spoke: Offset) {
  require not start.is_zero(), not spoke.is_zero()
  claim Int(start.half_turn_has(spoke)) + Int(not start.is_before(spoke))
    == Int(not start.opposite().is_before(spoke)) + Int(not start.is_northern())
}

pub proof fn same_angle_same_half_turn(a: Offset, b: Offset, spoke: Offset) {
  require not a.is_zero(), not b.is_zero(), a.has_angle_of(b)
  claim a.half_turn_has(spoke) == b.half_turn_has(spoke)
}

// Whether the angles of a, b and c come in that order, going once round from some direction.
pub spec fn go_round(a: Offset, b: Offset, c: Offset) -> Bool {
  Int(b.is_before(a)) + Int(c.is_before(b)) + Int(a.is_before(c)) <= 1
}

// An angle that's under a half turn only has parts that are too.
pub proof fn left_turn_splits(a: Offset, b: Offset, c: Offset) {
  require not b.is_zero(), a.cross(c) > 0, go_round(a, b, c)
  claim a.cross(b) >= 0 and b.cross(c) >= 0
  claim a.cross(b) > 0 or a.has_angle_of(b)
  claim b.cross(c) > 0 or b.has_angle_of(c)
}

pub proof fn angles_chain(a: Offset, b: Offset, c: Offset) {
  require not a.is_zero(), a.is_before(b), b.is_before(c)
  claim a.is_before(c)
}

// Going round from just past `start`, whatever comes no later than a spoke in its half turn is in
// it too.
pub proof fn next_angle_is_first(start: Offset, next: Offset, spoke: Offset) {
  require not start.is_zero(), not next.is_zero(), not spoke.is_zero(), start.half_turn_has(spoke)
  require if start.is_before(next) == start.is_before(spoke) {
    not spoke.is_before(next)
  } else {
    start.is_before(next)
  }

  claim start.half_turn_has(next) and next.cross(spoke) >= 0
}

// Going round from `start`, a and then b are in its half turn, and c and then d in the other. So
// the angle from b to c is part of the one from a to d.
pub proof fn narrower_gap(start: Offset, a: Offset, b: Offset, c: Offset, d: Offset) {
  require not a.is_zero(), not b.is_zero()
  require start.half_turn_has(a), start.half_turn_has(b), a.cross(b) >= 0
  require not start.half_turn_has(c), not start.half_turn_has(d), c.cross(d) >= 0
  claim if a.half_turn_has(d) { b.half_turn_has(c) }

  // Moving one end at a time keeps the search short.
  if a.half_turn_has(d) {
    gap_starts_later(start, a, b, d)
    gap_ends_sooner(start, b, c, d)
  }
}

proof fn gap_starts_later(start: Offset, a: Offset, b: Offset, d: Offset) {
  require not a.is_zero(), not b.is_zero()
  require start.half_turn_has(a), start.half_turn_has(b), a.cross(b) >= 0
  require not start.half_turn_has(d), a.half_turn_has(d)
  claim b.half_turn_has(d)
}

proof fn gap_ends_sooner(start: Offset, b: Offset, c: Offset, d: Offset) {
  require not b.is_zero(), start.half_turn_has(b), b.half_turn_has(d)
  require not start.half_turn_has(c), not start.half_turn_has(d), c.cross(d) >= 0
  claim b.half_turn_has(c)
}

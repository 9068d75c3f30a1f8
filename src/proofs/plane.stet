part of plane

// Among offsets on one side of a line, turning left is transitive. This is the identity behind
// that, where (x, y) is the line's normal.
pub proof fn turns_add_up(a: Offset, b: Offset, c: Offset, x: Int, y: Int) {
  claim a.cross(c) * (x * b.x + y * b.y)
    == a.cross(b) * (x * c.x + y * c.y) + b.cross(c) * (x * a.x + y * a.y)
}

proof fn northern_order(a: Offset, b: Offset, c: Offset) {
  require a.is_northern(), b.is_northern(), c.is_northern()
  require a.cross(b) <= 0, b.cross(c) <= 0
  claim a.cross(c) <= 0

  turns_add_up(a, b, c, 0, 1)
}

// Angles are in a proper order, as sorting and binary search need.
pub proof fn angle_order(a: Offset, b: Offset, c: Offset) {
  require not a.is_zero(), not b.is_zero(), not c.is_zero()
  claim not (a.is_before(b) and b.is_before(a))
  claim if a.is_before(c) { a.is_before(b) or b.is_before(c) }

  if a.cross(b) <= 0 and b.cross(c) <= 0 {
    if a.is_northern() and b.is_northern() and c.is_northern() { northern_order(a, b, c) }
    if not a.is_northern() and not b.is_northern() and not c.is_northern() {
      northern_order(a.opposite(), b.opposite(), c.opposite())
    }
  }
}

proof fn parallel_offsets(a: Offset, b: Offset) {
  require not a.is_zero(), not b.is_zero(), a.cross(b) == 0
  claim (a.dot(b) > 0) == (a.is_northern() == b.is_northern())
}

// A half turn is a range of angles, which passes through east unless its start is northern.
pub proof fn half_turn_by_angle(start: Offset, spoke: Offset) {
  require not start.is_zero(), not spoke.is_zero()
  claim Int(start.half_turn_has(spoke)) + Int(not start.is_before(spoke))
    == Int(not start.opposite().is_before(spoke)) + Int(not start.is_northern())

  if start.cross(spoke) == 0 { parallel_offsets(start, spoke) }
}

pub proof fn same_angle_same_half_turn(a: Offset, b: Offset, spoke: Offset) {
  require not a.is_zero(), not b.is_zero(), a.has_angle_of(b)
  claim a.half_turn_has(spoke) == b.half_turn_has(spoke)

  if not spoke.is_zero() {
    half_turn_by_angle(a, spoke)
    half_turn_by_angle(b, spoke)
    angle_order(a, b, spoke)
    angle_order(b, a, spoke)
    angle_order(a.opposite(), b.opposite(), spoke)
    angle_order(b.opposite(), a.opposite(), spoke)
  }
}

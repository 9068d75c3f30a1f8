// Exact points and directions on a flat map. Coordinates are whole numbers, so whether three points
// line up never depends on rounding.
part proofs/plane

// Within this range a difference fits in an Int, and a cross product in an i128.
pub const max_coordinate = 1_000_000_000_000_000_000

pub type Coordinate = Int where -max_coordinate <= it <= max_coordinate
pub type Difference = Int where -2 * max_coordinate <= it <= 2 * max_coordinate

// x grows to the east, and y to the north.
pub data Point { x: Coordinate, y: Coordinate }
pub data Offset { x: Difference, y: Difference }

pub fn Point.to(self, other: Point) -> Offset { Offset { x: other.x - @x, y: other.y - @y } }

pub fn Offset.is_zero(self) -> Bool { @x == 0 and @y == 0 }

pub fn Offset.opposite(self) -> Offset { Offset { x: -@x, y: -@y } }

// Positive if `other` points to the left of this offset, and zero if they're parallel.
pub fn Offset.cross(self, other: Offset) -> i128 { i128(@x) * other.y - i128(@y) * other.x }

pub fn Offset.dot(self, other: Offset) -> i128 { i128(@x) * other.x + i128(@y) * other.y }

// Whether the angle, counterclockwise from east, is under 180 degrees.
pub fn Offset.is_northern(self) -> Bool { @y > 0 or (@y == 0 and @x > 0) }

// Orders offsets that aren't zero by their angle, counterclockwise from east.
pub fn Offset.is_before(self, other: Offset) -> Bool {
  if @is_northern() == other.is_northern() { @cross(other) > 0 } else { @is_northern() }
}

pub fn Offset.has_angle_of(self, other: Offset) -> Bool {
  not @is_before(other) and not other.is_before(self)
}

// Whether `other` is in the half turn that starts just past this direction: to its left, straight
// behind it, or zero. That's one side of a line that has been turned very slightly to the left, so
// that it passes through no station but those at its pivot.
pub fn Offset.half_turn_has(self, other: Offset) -> Bool {
  @cross(other) > 0 or (@cross(other) == 0 and @dot(other) <= 0)
}

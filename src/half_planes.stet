// Half-planes, and the spots where their lines cross.
import big { Integer }
import ./plane { Coordinate, Offset, Point }
import ./terms { Side, Spot }

part proofs/half_planes

// The ground on or to the left of a line.
pub data HalfPlane { through: Point, along: Offset }

pub fn left_of(from: Point, to: Point) -> HalfPlane {
  HalfPlane { through: from, along: from.to(to) }
}

// Positive inside the half-plane, zero on its line and negative outside.
pub spec fn height(half_plane: HalfPlane, spot: Spot) -> Int {
  opaque

  half_plane.along.x * (spot.y - half_plane.through.y * spot.scale)
    - half_plane.along.y * (spot.x - half_plane.through.x * spot.scale)
}

// Positive if the second line turns left from the first.
pub spec fn turn(a: HalfPlane, b: HalfPlane) -> Int {
  opaque

  a.along.x * b.along.y - a.along.y * b.along.x
}

pub spec fn crossing(a: HalfPlane, b: HalfPlane) -> Spot {
  opaque

  claim result.scale == turn(a, b)
  claim height(a, result) == 0 and height(b, result) == 0

  steps = a.along.x * (a.through.y - b.through.y) - a.along.y * (a.through.x - b.through.x)
  Spot {
    x: b.through.x * turn(a, b) + b.along.x * steps,
    y: b.through.y * turn(a, b) + b.along.y * steps,
    scale: turn(a, b),
  }
}

// The sign of the height in `other` of the spot where `b` turns left from `a`.
pub fn crossing_side(a: HalfPlane, b: HalfPlane, other: HalfPlane) -> Int {
  claim result == height(other, crossing(a, b)).sign()

  (numerator, denominator) = crossing_fraction(a, b)
  start = other.along.cross(other.through.to(b.through))
  slope = other.along.cross(b.along)
  prove start * denominator + slope * numerator == height(other, crossing(a, b))
  product(start, denominator).compare(product(-slope, numerator))
}

pub fn rounded_crossing(a: HalfPlane, b: HalfPlane) -> Point {
  proved require turn(a, b) > 0
  claim terms.is_nearest(result, crossing(a, b))

  (numerator, denominator) = crossing_fraction(a, b)
  Point {
    x: advance(b.through.x, b.along.x, numerator, denominator),
    y: advance(b.through.y, b.along.y, numerator, denominator),
  }
}

// Returns (n, d), where the lines cross at `b.through + b.along * n / d`.
fn crossing_fraction(a: HalfPlane, b: HalfPlane) -> (i128, i128) {
  (a.along.cross(b.through.to(a.through)), a.along.cross(b.along))
}

// Rounds `start + step * numerator / denominator`.
fn advance(start: Int, step: Int, numerator: i128, denominator: i128) -> Coordinate {
  proved require denominator > 0
  claim 2 * ((result - start) * denominator - step * numerator).abs() <= denominator

  scaled = product(start, denominator).add(product(step, numerator))
  scaled.div_rounded(Integer.from_i128(denominator), :half_even)?.to_int()
    else panic("neighboring edges meet inside the box that the shape began as")
}

fn product(a: i128, b: i128) -> Integer {
  claim result.value() == a * b

  Integer.from_i128(a).mul(Integer.from_i128(b))
}

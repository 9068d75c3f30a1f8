// Half-planes, and the spots where their lines cross.
import ./plane { Offset, Point }
import ./terms { Side, Spot }

part proofs/half_planes

// The ground on or to the left of a line.
pub data HalfPlane { through: Point, along: Offset }

// Positive inside the half-plane, zero on its line and negative outside.
pub spec fn height(half_plane: HalfPlane, spot: Spot) -> Int {
  opaque

  half_plane.along.x * (spot.y - half_plane.through.y * spot.scale)
    - half_plane.along.y * (spot.x - half_plane.through.x * spot.scale)
}

// Positive if the second line turns left from the first.
pub spec fn turn(a: HalfPlane, b: HalfPlane) -> Int {
  opaque

  a.along.x * b.along.y - a.along.y * b.along.x
}

pub spec fn crossing(a: HalfPlane, b: HalfPlane) -> Spot {
  opaque

  claim result.scale == turn(a, b)
  claim height(a, result) == 0 and height(b, result) == 0

  steps = a.along.x * (a.through.y - b.through.y) - a.along.y * (a.through.x - b.through.x)
  Spot {
    x: b.through.x * turn(a, b) + b.along.x * steps,
    y: b.through.y * turn(a, b) + b.along.y * steps,
    scale: turn(a, b),
  }
}

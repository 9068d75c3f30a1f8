// A convex shape that's cut down by half-planes, exactly. It's kept as its edges' lines and not its
// corners, which are fractions. So it can shrink to a segment or a point, and still isn't empty.
import big { Integer }
import ./half_planes { HalfPlane }
import ./plane { Coordinate, Offset, Point }

// The edges are in order of angle, and each turns left from the one before by less than a half
// turn. An edge may have no length. The empty shape has no edges.
pub type Convex { edges: List<HalfPlane> }

pub fn Convex.box(southwest: Point, northeast: Point) -> Convex {
  if southwest.x > northeast.x or southwest.y > northeast.y { return Convex { edges: [] } }
  Convex {
    edges: [
      HalfPlane { through: southwest, along: Offset { x: 1, y: 0 } },
      HalfPlane { through: northeast, along: Offset { x: 0, y: 1 } },
      HalfPlane { through: northeast, along: Offset { x: -1, y: 0 } },
      HalfPlane { through: southwest, along: Offset { x: 0, y: -1 } },
    ],
  }
}

pub fn Convex.is_empty(self) -> Bool { @edges.is_empty() }

pub fn Convex.intersect(edit self, other: Convex) {
  if other.is_empty() { @edges.clear() }
  for edge in other.edges { @cut(edge) }
}

// Removes all that's outside `kept`.
pub fn Convex.cut(edit self, kept: HalfPlane) {
  if @is_empty() { return }

  // The corner that's farthest out is where the new edge belongs by its angle, and the corners that
  // are lost are a run around that one.
  count = @edges.size
  farthest = @edges.partition_point(edge => edge.along.is_before(kept.along))
  if @corner_side(farthest, kept) >= 0 { return }

  var first = farthest, last = farthest
  while @corner_side(last + 1, kept) < 0 {
    last += 1
    if last - first == count { return @edges.clear() }
  }

  while @corner_side(first - 1, kept) < 0 { first -= 1 }
  @replace_edges(first, last, kept)
}

// The corners, counterclockwise, each rounded to the nearest point of the plane. A segment has two,
// and a point has one.
pub fn Convex.corners(self) -> List<Point> {
  var corners = List<Point>()
  for index in 0..@edges.size {
    has_length = @corner_side(index, @edge(index + 1)) != 0
    if has_length { corners.push(@rounded_corner(index)) }
  }

  if corners.is_empty() and not @is_empty() { corners.push(@rounded_corner(0)) }
  corners
}

// Indexes go round and round the shape. Corner i is where edge i starts.
fn Convex.edge(self, index: Int) -> HalfPlane { @edges[index.floor_mod(@edges.size)] }

// Puts one edge in place of those in `start..end`, which may run past either end of the list.
fn Convex.replace_edges(edit self, start: Int, end: Int, edge: HalfPlane) {
  count = @edges.size
  @edges.remove_range(max(start, 0), min(end, count))
  @edges.insert(max(start, 0), edge)
  if start < 0 { @edges.truncate(@edges.size + start) }
  if end > count { @edges.remove_range(0, end - count) }
}

// Returns (n, d), where d is positive, and the corner is at `through + along * n / d` on its edge.
fn Convex.corner_fraction(self, index: Int) -> (i128, i128) {
  (before, edge) = (@edge(index - 1), @edge(index))
  (before.along.cross(edge.through.to(before.through)), before.along.cross(edge.along))
}

// Returns 1 if the corner is inside the half-plane, 0 if it's on the line, and -1 if it's outside.
fn Convex.corner_side(self, index: Int, half_plane: HalfPlane) -> Int {
  edge = @edge(index)
  (numerator, denominator) = @corner_fraction(index)
  height = half_plane.along.cross(half_plane.through.to(edge.through))
  slope = half_plane.along.cross(edge.along)
  product(height, denominator).add(product(slope, numerator)).sign()
}

fn Convex.rounded_corner(self, index: Int) -> Point {
  edge = @edge(index)
  (numerator, denominator) = @corner_fraction(index)
  Point {
    x: advance(edge.through.x, edge.along.x, numerator, denominator),
    y: advance(edge.through.y, edge.along.y, numerator, denominator),
  }
}

// Rounds `start + step * numerator / denominator`.
fn advance(start: Int, step: Int, numerator: i128, denominator: i128) -> Coordinate {
  scaled = product(start, denominator).add(product(step, numerator))
  scaled.div_rounded(Integer.from_i128(denominator), :half_even)?.to_int()
    else panic("neighboring edges meet inside the box that the shape began as")
}

fn product(a: i128, b: i128) -> Integer { Integer.from_i128(a).mul(Integer.from_i128(b)) }

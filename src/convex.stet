// A convex shape that's cut down by half-planes, exactly. It's kept as its edges' lines and not its
// corners, which are fractions. So it can shrink to a segment or a point, and still isn't empty.
import ./half_planes { HalfPlane, crossing, height, rise, turn }
import ./plane { Coordinate, Offset, Point }
import ./terms { Side, Spot }

part proofs/convex, proofs/corners

// The edges are in order of angle, and each turns left from the one before by less than a half
// turn. An edge may have no length. The empty shape has no edges.
pub type Convex { edges: List<HalfPlane> }
  claim is_outline(@edges)

pub spec fn Convex.has(self, spot: Spot) -> Bool {
  not @edges.is_empty() and is_inside(@edges, spot)
}

spec fn is_inside(edges: [HalfPlane], spot: Spot) -> Bool {
  spot.scale > 0 and every edge in edges { height(edge, spot) >= 0 }
}

pub spec fn is_in_box(southwest: Point, northeast: Point, spot: Spot) -> Bool {
  spot.scale > 0
    and southwest.x * spot.scale <= spot.x <= northeast.x * spot.scale
    and southwest.y * spot.scale <= spot.y <= northeast.y * spot.scale
}

pub fn Convex.box(southwest: Point, northeast: Point) -> Convex {
  claim every spot: Spot { result.has(spot) == is_in_box(southwest, northeast, spot) }

  if southwest.x > northeast.x or southwest.y > northeast.y { return Convex { edges: [] } }
  Convex {
    edges: [
      HalfPlane { through: southwest, along: Offset { x: 1, y: 0 } },
      HalfPlane { through: northeast, along: Offset { x: 0, y: 1 } },
      HalfPlane { through: northeast, along: Offset { x: -1, y: 0 } },
      HalfPlane { through: southwest, along: Offset { x: 0, y: -1 } },
    ],
  }
}

pub fn Convex.is_empty(self) -> Bool {
  claim result == every spot: Spot { not @has(spot) }

  @edges.is_empty()
}

pub fn Convex.intersect(edit self, other: Convex) {
  claim every spot: Spot { @has(spot) == ((old self).has(spot) and other.has(spot)) }

  if other.is_empty() { @edges.clear() }
  for edge in other.edges { @cut(edge) }
}

// Removes all that's outside `kept`.
pub fn Convex.cut(edit self, kept: HalfPlane) {
  claim every spot: Spot {
    @has(spot) == ((old self).has(spot) and height(kept, spot) >= 0)
  }

  if @is_empty() { return }

  // The corner that's farthest out is where the new edge belongs by its angle, and the corners that
  // are lost are a run around that one.
  count = @edges.size
  farthest = @count_before(kept)
  if @corner_side(farthest, kept) >= 0 {
    proof nothing_is_lost(@edges, kept, farthest)
    return
  }

  var first = farthest, last = farthest
  while @corner_side(last + 1, kept) < 0 {
    invariant farthest <= last < first + count and are_lost(@edges, kept, first, last)

    last += 1
    if last - first == count {
      proof everything_is_lost(@edges, kept, first)
      return @edges.clear()
    }
  }

  while @corner_side(first - 1, kept) < 0 {
    invariant last + 1 - count < first <= farthest and are_lost(@edges, kept, first, last)

    first -= 1
  }

  proof run_is_cut_off(@edges, kept, Run { first, farthest, last })
  replace_run(edit @edges, first, last, kept)
}

// The corners, counterclockwise, each rounded to the nearest point of the plane. A segment has two,
// and a point has one.
pub fn Convex.corners(self) -> List<Point> {
  claim terms.are_nearest(result, @exact_corners())

  var corners = List<Point>()
  for index in 0..@edges.size {
    invariant terms.are_nearest(corners, distinct_corners(@edges, index))

    has_length = @corner_side(index, @edge(index + 1)) != 0
    if has_length { corners.push(@rounded_corner(index)) }
  }

  if corners.is_empty() and not @is_empty() { corners.push(@rounded_corner(0)) }
  corners
}

// The corners before they're rounded. `corners_span_shape` proves that their hull is the shape.
pub spec fn Convex.exact_corners(self) -> [Spot] {
  corners = distinct_corners(@edges, @edges.size)
  if corners.is_empty() and not @edges.is_empty() { [corner_at(@edges, 0)] } else { corners }
}

// Indexes go round and round the shape. Corner i is where edge i starts.
fn Convex.edge(self, index: Int) -> HalfPlane {
  proved require not @edges.is_empty()
  claim result == edge_at(@edges, index)

  @edges[index.floor_mod(@edges.size)]
}

// Counts the edges whose angle is less than that of `line`.
fn Convex.count_before(self, line: HalfPlane) -> Int {
  claim belongs_at(@edges, line, result)

  @edges.partition_point(edge => edge.along.is_before(line.along))
}

// Puts one edge in place of those in `start..end`, which may run past either end of the list.
fn replace_run(edit edges: List<HalfPlane>, start: Int, end: Int, edge: HalfPlane) {
  proved require is_run(edges.size, start, end)
  claim edges == spliced(old edges, start, end, edge)

  count = edges.size
  edges.remove_range(max(start, 0), min(end, count))
  edges.insert(max(start, 0), edge)
  if start < 0 { edges.truncate(edges.size + start) }
  if end > count { edges.remove_range(0, end - count) }
}

// Returns 1 if the corner is inside the half-plane, 0 if it's on the line, and -1 if it's outside.
fn Convex.corner_side(self, index: Int, half_plane: HalfPlane) -> Int {
  proved require not @edges.is_empty()
  claim result == height(half_plane, corner_at(@edges, index)).sign()

  half_planes.crossing_side(@edge(index - 1), @edge(index), half_plane)
}

fn Convex.rounded_corner(self, index: Int) -> Point {
  proved require 0 <= index < @edges.size
  claim terms.is_nearest(result, corner_at(@edges, index))

  half_planes.rounded_crossing(@edge(index - 1), @edge(index))
}

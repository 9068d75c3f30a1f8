// The tests' own geometry, for measuring shapes in pixels. It shares nothing with the program's.

pub fn distance(a: (F64, F64), b: (F64, F64)) -> F64 { (a.0 - b.0).hypot(a.1 - b.1) }

pub fn center_of(points: [(F64, F64)]) -> (F64, F64) {
  count = F64(points.size)
  (points.sum(at => at.0) / count, points.sum(at => at.1) / count)
}

// The distance to the line that runs through these points.
pub fn distance_to_line(at: (F64, F64), points: [(F64, F64)]) -> F64 {
  edges_through(points).map(edge => distance_to_edge(at, edge)).min()
    else panic("a shape has a point")
}

// The outline has to end where it begins.
pub fn is_inside(at: (F64, F64), outline: [(F64, F64)]) -> Bool {
  edges_through(outline).count(edge => passes_left_of(at, edge)) % 2 == 1
}

// Whether the box around these points comes within `reach`, both across and down.
pub fn is_near_box(at: (F64, F64), points: [(F64, F64)], reach: F64) -> Bool {
  points.any(point => point.0 < at.0 + reach)
    and points.any(point => point.0 > at.0 - reach)
    and points.any(point => point.1 < at.1 + reach)
    and points.any(point => point.1 > at.1 - reach)
}

// An upright rectangle.
pub data Frame { left: F64, right: F64, top: F64, bottom: F64 }

pub fn Frame.around(center: (F64, F64), width: F64, height: F64) -> Frame {
  (left, top) = (center.0 - width / 2.0, center.1 - height / 2.0)
  Frame { left, right: left + width, top, bottom: top + height }
}

pub fn Frame.overlaps(self, other: Frame) -> Bool {
  @left < other.right and other.left < @right and @top < other.bottom and other.top < @bottom
}

pub fn Frame.distance_to(self, at: (F64, F64)) -> F64 {
  distance(at, (at.0.clamp(@left, @right), at.1.clamp(@top, @bottom)))
}

// Along an edge, the distance falls and then rises, so this closes in on its least by thirds.
pub fn Frame.distance_to_line(self, points: [(F64, F64)]) -> F64 {
  var least = F64.infinity()
  for edge in edges_through(points) {
    var from = edge.from, to = edge.to
    while distance(from, to) > 0.001 {
      (right, down) = ((to.0 - from.0) / 3.0, (to.1 - from.1) / 3.0)
      first = (from.0 + right, from.1 + down)
      second = (to.0 - right, to.1 - down)
      if @distance_to(first) < @distance_to(second) { to = second } else { from = first }
    }

    least = min(least, @distance_to(from))
  }

  least
}

data Edge { from: (F64, F64), to: (F64, F64) }

// From each point to the next. The last edge has no length.
fn edges_through(points: [(F64, F64)]) -> List<Edge> {
  List.filled_by(points.size, i => Edge { from: points[i], to: points.get(i + 1) else points[i] })
}

fn distance_to_edge(at: (F64, F64), edge: Edge) -> F64 {
  Edge { from, to } = edge
  if from == to { return distance(at, from) }
  (right, down) = (to.0 - from.0, to.1 - from.1)
  along = ((at.0 - from.0) * right + (at.1 - from.1) * down) / (right * right + down * down)
  share = along.clamp(0.0, 1.0)
  distance(at, (from.0 + share * right, from.1 + share * down))
}

fn passes_left_of(at: (F64, F64), edge: Edge) -> Bool {
  Edge { from, to } = edge
  (from.1 > at.1) != (to.1 > at.1)
    and from.0 + (to.0 - from.0) * (at.1 - from.1) / (to.1 - from.1) < at.0
}

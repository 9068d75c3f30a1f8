// How near a patch of the map is to some lines, without measuring to each of their segments.
import ./viewport { Pixel }

// `Lines.distance_to` may be too large by this many pixels.
pub const precision = 0.1

// An upright rectangle.
pub data Patch { center: Pixel, half_width: F64, half_height: F64 }

data Segment { line: Size, from: Pixel, to: Pixel }

// The nodes are a tree, in which the middle one of a run stands for the run, and its two halves are
// runs too. No part of the run is further from the node's segment than `spread`.
data Node { segment: Segment, spread: F64 = 0.0, is_one_line: Bool = true }

pub type Lines { nodes: List<Node> }

// Each line runs through its points, and may be a single point.
pub fn Lines.new(lines: [[Pixel]]) -> Lines {
  var keyed = List<(Int, Segment)>()
  for line, points in lines {
    for index, to in points {
      segment = Segment { line, from: points[max(index - 1, 0)], to }
      keyed.push((segment.order(), segment))
    }
  }

  keyed.sort_by_int(((order, _)) => order)
  var nodes = keyed.map(((_, segment)) => Node { segment })
  describe_runs(edit nodes)
  Lines { nodes }
}

// Interleaves the bits of both ends' positions, in 32nds of a pixel, so that segments that are
// alike sort together. Only the speed depends on this.
fn Segment.order(self) -> Int {
  positions = [@from.x, @from.y, @to.x, @to.y]
  var order = 0
  for index, position in positions {
    steps = (position * 32.0).to_int_clamped(0, 0x7fff)
    for bit in 0..15 { order |= ((steps >> bit) & 1) << (4 * bit + index) }
  }

  order
}

fn describe_runs(edit run: [Node]) {
  if run.size <= 1 { return }
  middle = run.size / 2
  segment = run[middle].segment
  var spread = 0.0
  for node in run {
    spread = max(spread, distance(node.segment.from, segment.from))
    spread = max(spread, distance(node.segment.to, segment.to))
  }

  is_one_line = run.all(node => node.segment.line == segment.line)
  run[middle] = Node { segment, spread, is_one_line }
  describe_runs(edit run[..middle])
  describe_runs(edit run[middle + 1..])
}

// From the patch's nearest edge to the nearest line, or `limit` if that's less.
pub fn Lines.distance_to(self, patch: Patch, limit: F64) -> F64 {
  least_distance(@nodes, patch, limit)
}

fn least_distance(run: [Node], patch: Patch, limit: F64) -> F64 {
  middle = run.size / 2
  node = run.get(middle) else return limit
  here = node.segment.distance_to(patch)
  least = min(limit, here)
  if max(here - node.spread, 0.0) >= least - precision { return least }
  least_distance(run[middle + 1..], patch, least_distance(run[..middle], patch, least))
}

// Whether any line but the one at this index comes nearer to the patch than `reach`.
pub fn Lines.has_other_within(self, line: Size, patch: Patch, reach: F64) -> Bool {
  has_other(@nodes, line, patch, reach)
}

fn has_other(run: [Node], line: Size, patch: Patch, reach: F64) -> Bool {
  middle = run.size / 2
  node = run.get(middle) else return false
  is_other = node.segment.line != line
  if node.is_one_line and not is_other { return false }
  here = node.segment.distance_to(patch)
  if here - node.spread >= reach { return false }
  (is_other and here < reach)
    or has_other(run[..middle], line, patch, reach)
    or has_other(run[middle + 1..], line, patch, reach)
}

// If they don't cross, they're nearest at an end of the segment or a corner of the patch.
fn Segment.distance_to(self, patch: Patch) -> F64 {
  if @crosses(patch) { return 0.0 }
  var least = min(patch.distance_to(@from), patch.distance_to(@to))
  if @from == @to { return least }
  for x in [patch.center.x - patch.half_width, patch.center.x + patch.half_width] {
    for y in [patch.center.y - patch.half_height, patch.center.y + patch.half_height] {
      corner = Pixel { x, y }
      least = min(least, distance(corner, @nearest_to(corner)))
    }
  }

  least
}

// They cross if they overlap from left to right, from top to bottom, and across the segment.
fn Segment.crosses(self, patch: Patch) -> Bool {
  (right, down) = (@to.x - @from.x, @to.y - @from.y)
  (x, y) = (@from.x + right / 2.0 - patch.center.x, @from.y + down / 2.0 - patch.center.y)
  x.abs() <= patch.half_width + right.abs() / 2.0
    and y.abs() <= patch.half_height + down.abs() / 2.0
    and (x * down - y * right).abs()
      <= patch.half_width * down.abs() + patch.half_height * right.abs()
}

fn Segment.nearest_to(self, at: Pixel) -> Pixel {
  (right, down) = (@to.x - @from.x, @to.y - @from.y)
  along = ((at.x - @from.x) * right + (at.y - @from.y) * down) / (right * right + down * down)
  share = along.clamp(0.0, 1.0)
  Pixel { x: @from.x + share * right, y: @from.y + share * down }
}

fn Patch.distance_to(self, at: Pixel) -> F64 {
  length(
    max((at.x - @center.x).abs() - @half_width, 0.0),
    max((at.y - @center.y).abs() - @half_height, 0.0),
  )
}

fn distance(a: Pixel, b: Pixel) -> F64 { length(a.x - b.x, a.y - b.y) }

fn length(right: F64, down: F64) -> F64 { (right * right + down * down).sqrt() }

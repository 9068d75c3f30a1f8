// A shape is the hull of its corners, even with those left out that only repeat the next one.
part of convex

spec fn is_repeated(edges: [HalfPlane], index: Int) -> Bool {
  not edges.is_empty() and height(edge_at(edges, index + 1), corner_at(edges, index)) == 0
}

// The corners among the first `count` whose edges have some length.
spec fn distinct_corners(edges: [HalfPlane], count: Int) -> [Spot] {
  require 0 <= count <= edges.size
  claim every index in 0..count {
    is_repeated(edges, index) or result.has(corner_at(edges, index))
  }

  claim every corner in result {
    any index in 0..count { corner == corner_at(edges, index) }
  }

  if count == 0 { return [] }
  earlier = distinct_corners(edges, count - 1)
  if is_repeated(edges, count - 1) { earlier } else { earlier + [corner_at(edges, count - 1)] }
}

// If the only corners on a side are repeated, then each one's next is on that side too.
proof fn repeats_run_on(edges: [HalfPlane], side: Side, spot: Spot, from: Int, to: Int) {
  require is_outline(edges), not edges.is_empty(), spot.scale > 0, 0 <= from <= to <= edges.size
  require every corner in distinct_corners(edges, edges.size) {
    not terms.is_on(side, spot, corner)
  }

  require terms.is_on(side, spot, corner_at(edges, from))
  claim terms.is_on(side, spot, corner_at(edges, to))
  decreases to - from

  if from == to { return }
  repeats_run_on(edges, side, spot, from, to - 1)
  corner_is_inside(edges, to - 1)
  half_planes.lines_cross_once(
    edge_at(edges, to - 1),
    edge_at(edges, to),
    side,
    corner_at(edges, to - 1),
  )
  terms.is_on_chains(side, spot, corner_at(edges, to - 1), corner_at(edges, to))
}

proof fn exact_corner_is_on_every_side(shape: Convex, side: Side, spot: Spot) {
  require shape.has(spot)
  claim any corner in shape.exact_corners() { terms.is_on(side, spot, corner) }

  edges = shape.edges
  if any corner in distinct_corners(edges, edges.size) { terms.is_on(side, spot, corner) } {
    return
  }

  corner_is_on_every_side(edges, side, spot)
  prove every index in 0..edges.size {
    if terms.is_on(side, spot, corner_at(edges, index)) {
      terms.is_on(side, spot, corner_at(edges, 0))
    }
  } by {
    repeats_run_on(edges, side, spot, index, edges.size)
  }

  // Then every corner is on that side, so all are repeated, and the shape is just corner 0.
  prove every index in 0..edges.size { terms.is_on(side, spot, corner_at(edges, index)) } by {
    repeats_run_on(edges, side, spot, 0, index)  // It passes from corner 0 to each in turn.
  }

  prove distinct_corners(edges, edges.size).first() is none
}

pub proof fn corners_span_shape(shape: Convex, spot: Spot) {
  claim terms.is_in_hull(shape.exact_corners(), spot) == shape.has(spot)

  if shape.has(spot) {
    prove every side: Side {
      any corner in shape.exact_corners() { terms.is_on(side, spot, corner) }
    } by {
      exact_corner_is_on_every_side(shape, side, spot)
    }
  } else if terms.is_in_hull(shape.exact_corners(), spot) {
    prove any corner in shape.exact_corners() { terms.is_on(Side { x: 1, y: 0 }, spot, corner) }
    prove every edge in shape.edges { height(edge, spot) >= 0 } by {
      half_planes.hull_is_inside(edge, shape.exact_corners(), spot)
    }
  }
}

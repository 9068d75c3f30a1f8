// A cut keeps the edges an outline, and those that it drops no longer rule out any ground.
part of convex

spec fn edge_at(edges: [HalfPlane], index: Int) -> HalfPlane {
  require not edges.is_empty()

  edges[wrapped(index, edges.size)]
}

spec fn wrapped(index: Int, count: Int) -> Int {
  opaque

  require count > 0
  claim 0 <= result < count
  claim if -count <= index < 0 { result == index + count }
  claim if 0 <= index < count { result == index }
  claim if count <= index < 2 * count { result == index - count }
  claim if index == 2 * count { result == 0 }

  index.floor_mod(count)
}

spec fn corner_at(edges: [HalfPlane], index: Int) -> Spot {
  require not edges.is_empty()

  crossing(edge_at(edges, index - 1), edge_at(edges, index))
}

spec fn is_by_angle(edges: [HalfPlane]) -> Bool {
  (every edge in edges { not edge.along.is_zero() }) and every i in 0..edges.size {
    every j in 0..i { is_earlier(edges[j], edges[i]) }
  }
}

spec fn is_earlier(a: HalfPlane, b: HalfPlane) -> Bool {
  opaque

  a.along.is_before(b.along)
}

// Whether the edges are in order of angle, and each turns left at a corner that's inside them all.
spec fn is_outline(edges: [HalfPlane]) -> Bool {
  is_by_angle(edges) and every index in 0..edges.size { is_inside(edges, corner_at(edges, index)) }
}

spec fn belongs_at(edges: [HalfPlane], line: HalfPlane, slot: Int) -> Bool {
  0 <= slot <= edges.size
    and every index, edge in edges { is_earlier(edge, line) == (index < slot) }
}

spec fn are_lost(edges: [HalfPlane], kept: HalfPlane, first: Int, last: Int) -> Bool {
  not edges.is_empty() and every index in first..=last { height(kept, corner_at(edges, index)) < 0 }
}

proof fn corner_is_inside(edges: [HalfPlane], index: Int) {
  require is_outline(edges), -edges.size < index <= 2 * edges.size
  claim is_inside(edges, corner_at(edges, index))

  prove corner_at(edges, index) == corner_at(edges, wrapped(index, edges.size))
}

proof fn angles_go_round(a: HalfPlane, b: HalfPlane, c: HalfPlane) {
  require Int(is_no_later(a, b)) + Int(is_no_later(b, c)) + Int(is_no_later(c, a)) >= 2
  claim plane.go_round(a.along, b.along, c.along)
}

// Any of the ways in which the edges' order can show that.
spec fn is_no_later(a: HalfPlane, b: HalfPlane) -> Bool {
  a == b or is_earlier(a, b) or not is_earlier(b, a)
}

proof fn nothing_is_lost(edges: [HalfPlane], kept: HalfPlane, farthest: Int) {
  require not edges.is_empty(), is_outline(edges), belongs_at(edges, kept, farthest)
  require height(kept, corner_at(edges, farthest)) >= 0
  claim every spot: Spot {
    if is_inside(edges, spot) { height(kept, spot) >= 0 }
  } by {
    if not kept.along.is_zero() {
      corner_is_inside(edges, farthest)
      half_planes.tip_decides(edge_at(edges, farthest - 1), kept, edge_at(edges, farthest), spot)
    }
  }
}

spec fn is_peak(edges: [HalfPlane], side: Side, index: Int) -> Bool {
  not edges.is_empty()
    and rise(side, edge_at(edges, index - 1)) >= 0
    and rise(side, edge_at(edges, index)) <= 0
}

spec fn has_no_peak(edges: [HalfPlane], side: Side) -> Bool {
  every index in 0..edges.size { not is_peak(edges, side, index) }
}

proof fn keeps_rising(edges: [HalfPlane], side: Side, from: Int, to: Int) {
  require has_no_peak(edges, side), -1 <= from < to < edges.size
  claim if rise(side, edge_at(edges, from)) >= 0 { rise(side, edge_at(edges, to)) > 0 }
  decreases to - from

  if from < to - 1 { keeps_rising(edges, side, from, to - 1) }
}

// With no peak, the edges all rise or all fall, and so can't turn far enough to come back.
proof fn never_turns_back(edges: [HalfPlane], side: Side, index: Int) {
  require is_outline(edges), has_no_peak(edges, side), 0 <= index < edges.size
  claim rise(side, edges[index]) != 0
    and rise(side, edges[index]).sign() == rise(side, edge_at(edges, -1)).sign()
  claim turn(edge_at(edges, -1), edges[index]) > 0

  if index < edges.size - 1 { keeps_rising(edges, side, index, edges.size - 1) }
  corner_is_inside(edges, index)
  if index > 0 {
    never_turns_back(edges, side, index - 1)
    half_planes.left_turns_join(side, edge_at(edges, -1), edges[index - 1], edges[index])
  }
}

proof fn corner_is_on_every_side(edges: [HalfPlane], side: Side, spot: Spot) {
  require not edges.is_empty(), is_outline(edges), is_inside(edges, spot)
  claim any index in 0..edges.size { terms.is_on(side, spot, corner_at(edges, index)) }

  if has_no_peak(edges, side) { never_turns_back(edges, side, edges.size - 1) }
  prove every index in 0..edges.size {
    if is_peak(edges, side, index) { terms.is_on(side, spot, corner_at(edges, index)) }
  } by {
    half_planes.tip_is_highest(edge_at(edges, index - 1), edge_at(edges, index), side, spot)
  }
}

proof fn everything_is_lost(edges: [HalfPlane], kept: HalfPlane, first: Int) {
  require is_outline(edges),
    0 <= first <= edges.size,
    are_lost(edges, kept, first, first + edges.size)
  claim every spot: Spot {
    if is_inside(edges, spot) { height(kept, spot) < 0 }
  } by {
    side = half_planes.inward(kept)
    corner_is_on_every_side(edges, side, spot)
    prove every index in 0..edges.size {
      if height(kept, spot) >= 0 and terms.is_on(side, spot, corner_at(edges, index)) { false }
    } by {
      half_planes.further_in_is_inside(kept, spot, corner_at(edges, index))
      prove corner_at(edges, index) == corner_at(edges, index + edges.size)
    }
  }
}

// The corners that a cut loses, when it keeps some too.
spec data Run { first: Int, farthest: Int, last: Int }

spec fn is_run(count: Int, start: Int, end: Int) -> Bool {
  start <= end < start + count - 1 and start <= count and end >= 0
}

spec fn loses_just(edges: [HalfPlane], kept: HalfPlane, run: Run) -> Bool {
  is_outline(edges)
    and is_run(edges.size, run.first, run.last)
    and run.first <= run.farthest <= run.last
    and belongs_at(edges, kept, run.farthest)
    and are_lost(edges, kept, run.first, run.last)
    and height(kept, corner_at(edges, run.first - 1)) >= 0
    and height(kept, corner_at(edges, run.last + 1)) >= 0
}

spec fn spliced(edges: [HalfPlane], start: Int, end: Int, edge: HalfPlane) -> [HalfPlane] {
  require is_run(edges.size, start, end)

  edges[max(end - edges.size, 0)..max(start, 0)]
    + [edge]
    + edges[min(end, edges.size)..edges.size + min(start, 0)]
}

spec fn is_left(edges: [HalfPlane], kept: HalfPlane, spot: Spot) -> Bool {
  is_inside(edges, spot) and height(kept, spot) >= 0
}

proof fn new_corners_are_left(edges: [HalfPlane], kept: HalfPlane, run: Run) {
  require loses_just(edges, kept, run)
  claim is_left(edges, kept, crossing(edge_at(edges, run.first - 1), kept)) by {
    (inside, outside) = (corner_at(edges, run.first - 1), corner_at(edges, run.first))
    corner_is_inside(edges, run.first - 1)
    corner_is_inside(edges, run.first)
    half_planes.lost_tip_turns(
      edge_at(edges, run.first - 1),
      edge_at(edges, run.first),
      kept,
      inside,
    )
    prove every edge in edges {
      height(edge, crossing(edge_at(edges, run.first - 1), kept)) >= 0
    } by {
      half_planes.cut_is_between(edge_at(edges, run.first - 1), kept, edge, inside, outside)
    }
  }

  claim is_left(edges, kept, crossing(kept, edge_at(edges, run.last))) by {
    (inside, outside) = (corner_at(edges, run.last + 1), corner_at(edges, run.last))
    corner_is_inside(edges, run.last + 1)
    corner_is_inside(edges, run.last)
    half_planes.lost_tip_turns(edge_at(edges, run.last - 1), edge_at(edges, run.last), kept, inside)
    prove every edge in edges { height(edge, crossing(kept, edge_at(edges, run.last))) >= 0 } by {
      half_planes.cut_is_between(edge_at(edges, run.last), kept, edge, inside, outside)
    }
  }
}

proof fn other_corner_is_left(edges: [HalfPlane], kept: HalfPlane, run: Run, index: Int) {
  require loses_just(edges, kept, run), run.last < index < run.first + edges.size
  claim is_left(edges, kept, corner_at(edges, index))

  (before, after) = (edge_at(edges, run.first - 1), edge_at(edges, run.last))
  (a, b) = (edge_at(edges, index - 1), edge_at(edges, index))
  new_corners_are_left(edges, kept, run)
  corner_is_inside(edges, index)
  angles_go_round(a, before, kept)
  angles_go_round(kept, after, b)
  prove is_earlier(a, before) or is_earlier(before, a)
  prove is_earlier(b, after) or is_earlier(after, b)
  half_planes.far_corner_is_kept(before, kept, after, a, b)
}

proof fn dropped_edge_is_implied(
  edges: [HalfPlane],
  kept: HalfPlane,
  run: Run,
  index: Int,
  spot: Spot,
) {
  require loses_just(edges, kept, run), run.first <= index < run.last
  require spot.scale > 0, height(kept, spot) >= 0
  require height(edge_at(edges, run.first - 1), spot) >= 0,
    height(edge_at(edges, run.last), spot) >= 0
  claim height(edge_at(edges, index), spot) >= 0

  new_corners_are_left(edges, kept, run)

  // By its angle, the edge is in the wedge at one of the two new corners.
  if index < run.farthest {
    angles_go_round(edge_at(edges, run.first - 1), edge_at(edges, index), kept)
    half_planes.tip_decides(edge_at(edges, run.first - 1), edge_at(edges, index), kept, spot)
  } else {
    angles_go_round(kept, edge_at(edges, index), edge_at(edges, run.last))
    half_planes.tip_decides(kept, edge_at(edges, index), edge_at(edges, run.last), spot)
  }
}

proof fn splice_is_by_angle(edges: [HalfPlane], kept: HalfPlane, run: Run) {
  require loses_just(edges, kept, run)
  claim is_by_angle(spliced(edges, run.first, run.last, kept))

  new_corners_are_left(edges, kept, run)
  prove not kept.along.is_zero()
  prove every index in run.last..edges.size { is_earlier(kept, edges[index]) } by {
    prove is_earlier(kept, edges[run.last])
    if index > run.last {
      plane.angles_chain(kept.along, edges[run.last].along, edges[index].along)
    }
  }
}

// Where the old outline had the edge that's now at `index`, counted onward from the run's end. The
// new edge gets the place just before that.
spec fn old_index(count: Int, run: Run, index: Int) -> Int {
  new_edge = max(run.first, 0) - max(run.last - count, 0)
  if index < new_edge {
    run.first + count + index - new_edge
  } else {
    run.last - 1 + index - new_edge
  }
}

proof fn spliced_corner_is_left(edges: [HalfPlane], kept: HalfPlane, run: Run, index: Int) {
  require loses_just(edges, kept, run), 0 <= index <= edges.size - (run.last - run.first)
  claim is_left(edges, kept, corner_at(spliced(edges, run.first, run.last, kept), index))

  was = old_index(edges.size, run, index)
  new_corners_are_left(edges, kept, run)
  if was > run.last { other_corner_is_left(edges, kept, run, was) }
}

proof fn splice_holds_what_is_left(edges: [HalfPlane], kept: HalfPlane, run: Run, spot: Spot) {
  require loses_just(edges, kept, run)
  claim is_inside(spliced(edges, run.first, run.last, kept), spot) == is_left(edges, kept, spot)

  count = edges.size
  if not is_inside(spliced(edges, run.first, run.last, kept), spot) { return }
  prove every index in 0..count { height(edges[index], spot) >= 0 } by {
    onward = if index < run.first {
      index + count
    } else if index >= run.first + count {
      index - count
    } else {
      index
    }

    if onward < run.last { dropped_edge_is_implied(edges, kept, run, onward, spot) }
  }
}

proof fn run_is_cut_off(edges: [HalfPlane], kept: HalfPlane, run: Run) {
  require loses_just(edges, kept, run)
  claim is_outline(spliced(edges, run.first, run.last, kept))
  claim every spot: Spot {
    is_inside(spliced(edges, run.first, run.last, kept), spot) == is_left(edges, kept, spot)
  }

  left = spliced(edges, run.first, run.last, kept)
  splice_is_by_angle(edges, kept, run)
  prove every spot: Spot { is_inside(left, spot) == is_left(edges, kept, spot) } by {
    splice_holds_what_is_left(edges, kept, run, spot)
  }

  prove every index in 0..left.size { is_inside(left, corner_at(left, index)) } by {
    spliced_corner_is_left(edges, kept, run, index)
  }
}

// A half turn has a station to spare just when it holds another half turn that has fewer.
part of survey

// Whether the half turn that starts at `inner` has no spoke that the one at `outer` lacks.
spec fn is_inside(fan: Fan, inner: Offset, outer: Offset) -> Bool {
  every spoke in fan.spokes {
    if inner.half_turn_has(spoke) { outer.half_turn_has(spoke) }
  }
}

// Whether a spoke in this half turn starts one that's inside it, and which so lacks that spoke.
spec fn can_shrink(fan: Fan, start: Offset) -> Bool {
  any spoke in fan.spokes { start.half_turn_has(spoke) and is_inside(fan, spoke, start) }
}

spec fn is_first(fan: Fan, start: Offset, first: Offset) -> Bool {
  fan.spokes.has(first) and start.half_turn_has(first) and every spoke in fan.spokes {
    if start.half_turn_has(spoke) { first.cross(spoke) >= 0 }
  }
}

proof fn first_spokes_decide(fan: Fan, start: Offset, leaving: Offset, entering: Offset) {
  require not start.is_zero()
  require is_first(fan, start, leaving), is_first(fan, start.opposite(), entering)
  claim can_shrink(fan, start) == not leaving.half_turn_has(entering)

  prove every spoke in fan.spokes {
    start.half_turn_has(spoke) != start.opposite().half_turn_has(spoke)
  } by {
    plane.halves_part(start, spoke)
  }

  if leaving.half_turn_has(entering) {
    prove every spoke in fan.spokes {
      if start.half_turn_has(spoke) { not is_inside(fan, spoke, start) }
    } by {
      plane.narrower_gap(start, leaving, spoke, entering, entering)
    }
  } else {
    prove every spoke in fan.spokes {
      if leaving.half_turn_has(spoke) { start.half_turn_has(spoke) }
    } by {
      if not start.half_turn_has(spoke) {
        plane.narrower_gap(start, leaving, leaving, entering, spoke)
      }
    }

    prove is_inside(fan, leaving, start)
  }
}

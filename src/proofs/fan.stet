part of fan

proof fn angles_can_be_sorted(spokes: [Offset]) {
  require every spoke in spokes { not spoke.is_zero() }
  claim is_strict_weak_order(spokes, (a, b) => a.is_before(b))
}

// Stations at the center have no spoke, and are in every half turn.
proof fn count_by_spokes(stations: [Point], center: Point, start: Offset) {
  claim half_turn_count(stations, center, start)
    == unsorted_spokes(stations, center).count(spoke => start.half_turn_has(spoke))
      + stations.size
      - unsorted_spokes(stations, center).size
}

proof fn count_by_angle(spokes: [Offset], start: Offset) {
  require not start.is_zero(), every spoke in spokes { not spoke.is_zero() }
  claim spokes.count(spoke => start.half_turn_has(spoke))
      + spokes.count(spoke => not start.is_before(spoke))
    == spokes.count(spoke => not start.opposite().is_before(spoke))
      + if start.is_northern() { 0 } else { spokes.size }

  if spokes.last() is some(last) {
    plane.half_turn_by_angle(start, last)  // The same equation, for one spoke.
    count_by_angle(spokes[..spokes.size - 1], start)
  }
}

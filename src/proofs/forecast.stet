part of forecast

spec fn is_count_past(stations: [Point], point: Point, site: Point, count: Int) -> Bool {
  site == point or count == half_turn_count(stations, point, point.to(site))
}

spec fn are_counts_past(stations: [Point], point: Point, sites: [Point], counts: [Size]) -> Bool {
  counts.size == sites.size
    and every i, site in sites { is_count_past(stations, point, site, counts[i]) }
}

// Whether the depth and the counts are true, and no half turn is missing that could yet matter.
spec fn is_weakness(network: [Point], room: Int, weakness: Weakness) -> Bool {
  weakness.depth == terms.depth(network, weakness.point)
    and are_counted(network, weakness.point, weakness.half_turns)
    and has_all_below(network, weakness.point, weakness.depth + room, weakness.half_turns)
}

spec fn are_counted(network: [Point], point: Point, half_turns: [HalfTurn]) -> Bool {
  every turn in half_turns {
    not turn.start.is_zero() and turn.count == half_turn_count(network, point, turn.start)
  }
}

spec fn has_all_below(network: [Point], point: Point, limit: Int, half_turns: [HalfTurn]) -> Bool {
  every station in network {
    station == point
      or half_turn_count(network, point, point.to(station)) >= limit
      or has_start(half_turns, point.to(station))
  }
}

spec fn has_start(half_turns: [HalfTurn], start: Offset) -> Bool {
  any turn in half_turns { turn.start == start }
}

proof fn site_deepens(network: [Point], weakness: Weakness, site: Point) {
  spec point = weakness.point

  require is_weakness(network, 1, weakness)
  require every turn in weakness.half_turns {
    turn.count != weakness.depth or turn.start.half_turn_has(point.to(site))
  }

  require site == point or half_turn_count(network, point, point.to(site)) != weakness.depth

  claim terms.depth(network + [site], point) == weakness.depth + 1

  prove every station in network {
    station == point or half_turn_count(network + [site], point, point.to(station)) > weakness.depth
  } by {
    survey.no_half_turn_is_shallower(network, point, point.to(station))
  }

  survey.no_half_turn_is_shallower(network, point, point.to(site))
  survey.depth_rises(network, point, site)
}

proof fn all_starts(stations: [Point], point: Point, spokes: [Offset], half_turns: [HalfTurn]) {
  require half_turns.size == spokes.size, every i, spoke in spokes { half_turns[i].start == spoke }
  require every station in stations { station == point or spokes.has(point.to(station)) }
  claim every station in stations { station == point or has_start(half_turns, point.to(station)) }
}

// Counts only rise, and the depth rises by no more than the room falls. So a half turn that was
// dropped never matters again.
proof fn starts_carry_over(
  network: [Point],
  before: Weakness,
  site: Point,
  room: Int,
  depth: Int,
  half_turns: [HalfTurn],
) {
  require has_all_below(network, before.point, before.depth + room + 1, before.half_turns),
    depth <= before.depth + 1
  require every turn in before.half_turns { has_start(half_turns, turn.start) }
  require site == before.point or has_start(half_turns, before.point.to(site))
  claim has_all_below(network + [site], before.point, depth + room, half_turns)
}

part of forecast

spec fn is_count_past(stations: [Point], point: Point, site: Point, count: Int) -> Bool {
  site == point or count == half_turn_count(stations, point, point.to(site))
}

spec fn are_counts_past(stations: [Point], point: Point, sites: [Point], counts: [Size]) -> Bool {
  counts.size == sites.size
    and every i, site in sites { is_count_past(stations, point, site, counts[i]) }
}

// Whether the depth and the counts are true, and every half turn that could yet matter has a
// stand-in, so long as only these sites are built.
spec fn is_weakness(network: [Point], sites: [Point], room: Int, weakness: Weakness) -> Bool {
  weakness.depth == terms.depth(network, weakness.point)
    and are_counted(network, weakness.point, weakness.half_turns)
    and has_stand_ins_below(
      network,
      weakness.point,
      sites,
      weakness.depth + room,
      weakness.half_turns,
    )
}

spec fn are_counted(network: [Point], point: Point, half_turns: [HalfTurn]) -> Bool {
  every turn in half_turns {
    not turn.start.is_zero() and turn.count == half_turn_count(network, point, turn.start)
  }
}

// Whether each half turn that starts past a station, and holds fewer than `limit`, has a stand-in.
spec fn has_stand_ins_below(
  network: [Point],
  point: Point,
  sites: [Point],
  limit: Int,
  half_turns: [HalfTurn],
) -> Bool {
  every station in network {
    count = half_turn_count(network, point, point.to(station))
    station == point
      or count >= limit
      or has_stand_in(half_turns, point, sites, point.to(station), count)
  }
}

spec fn is_stand_in(
  turn: HalfTurn,
  point: Point,
  sites: [Point],
  start: Offset,
  count: Int,
) -> Bool {
  turn.count <= count and every site in sites {
    if turn.start.half_turn_has(point.to(site)) { start.half_turn_has(point.to(site)) }
  }
}

spec fn has_stand_in(
  half_turns: [HalfTurn],
  point: Point,
  sites: [Point],
  start: Offset,
  count: Int,
) -> Bool {
  any turn in half_turns { is_stand_in(turn, point, sites, start, count) }
}

// Whether these are some of the half turns, and stand in for all that are below the limit.
spec fn are_stand_ins(
  kept: [HalfTurn],
  point: Point,
  sites: [Point],
  limit: Int,
  all: [HalfTurn],
) -> Bool {
  (every turn in kept { all.has(turn) }) and every turn in all {
    turn.count >= limit or has_stand_in(kept, point, sites, turn.start, turn.count)
  }
}

spec fn has_start(half_turns: [HalfTurn], start: Offset) -> Bool {
  any turn in half_turns { turn.start == start }
}

// An emptiest half turn's stand-in is as empty, and only holds the site if that half turn does.
proof fn stand_ins_cover_emptiest(network: [Point], weakness: Weakness, site: Point) {
  require is_weakness(network, [site], 1, weakness)
  require every turn in weakness.half_turns {
    turn.count != weakness.depth or turn.start.half_turn_has(weakness.point.to(site))
  }

  claim survey.is_in_all_emptiest(network, weakness.point, site)

  prove every turn in weakness.half_turns { turn.count >= weakness.depth } by {
    survey.no_half_turn_is_shallower(network, weakness.point, turn.start)
  }
}

proof fn least_count_is_depth(stations: [Point], point: Point, half_turns: [HalfTurn], least: Int) {
  require are_counted(stations, point, half_turns), every turn in half_turns { turn.count >= least }
  require every station in stations { station == point or has_start(half_turns, point.to(station)) }
  require least == stations.size or any turn in half_turns { turn.count == least }
  claim terms.depth(stations, point) == least

  emptiest = half_turns.first_where(turn => turn.count == least)?.start
  survey.least_half_turn_is_depth(stations, point, emptiest else Offset { x: 1, y: 0 }, least)
}

// Counts only rise, and the depth rises by no more than the room falls. So a half turn that was
// dropped never matters again. A stand-in only gains the site if the half turn that it's for does.
proof fn starts_carry_over(
  network: [Point],
  before: Weakness,
  site: Point,
  later: [Point],
  room: Int,
  depth: Int,
  half_turns: [HalfTurn],
) {
  require is_weakness(network, [site] + later, room + 1, before), depth <= before.depth + 1
  require are_counted(network + [site], before.point, half_turns)
  require every turn in before.half_turns { has_start(half_turns, turn.start) }
  require site == before.point or has_start(half_turns, before.point.to(site))
  claim has_stand_ins_below(network + [site], before.point, later, depth + room, half_turns)
}

// A stand-in's own stand-in does as well.
proof fn stand_ins_are_enough(
  network: [Point],
  point: Point,
  sites: [Point],
  limit: Int,
  all: [HalfTurn],
) {
  require are_counted(network, point, all), has_stand_ins_below(network, point, sites, limit, all)
  claim every kept: List<HalfTurn> {
    if are_stand_ins(kept, point, sites, limit, all) {
      are_counted(network, point, kept) and has_stand_ins_below(network, point, sites, limit, kept)
    }
  }
}

proof fn fewer_sites(
  network: [Point],
  sites: [Point],
  first: Int,
  site: Int,
  room: Int,
  left: Int,
  weakness: Weakness,
) {
  require 0 <= first <= site < sites.size, left < room
  require is_weakness(network, sites[first..], room, weakness)
  claim is_weakness(network, [sites[site]] + sites[site + 1..], left + 1, weakness)
}

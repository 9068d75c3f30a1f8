// A half turn has a station to spare just when it holds another half turn that has fewer.
part of survey

// Whether the half turn that starts at `inner` has no spoke that the one at `outer` lacks.
spec fn is_inside(fan: Fan, inner: Offset, outer: Offset) -> Bool {
  every spoke in fan.spokes {
    if inner.half_turn_has(spoke) { outer.half_turn_has(spoke) }
  }
}

// Whether a spoke in this half turn starts one that's inside it, and which so lacks that spoke.
spec fn can_shrink(fan: Fan, start: Offset) -> Bool {
  any spoke in fan.spokes { start.half_turn_has(spoke) and is_inside(fan, spoke, start) }
}

spec fn is_first(fan: Fan, start: Offset, first: Offset) -> Bool {
  fan.spokes.has(first) and start.half_turn_has(first) and every spoke in fan.spokes {
    if start.half_turn_has(spoke) { first.cross(spoke) >= 0 }
  }
}

proof fn first_spokes_decide(fan: Fan, start: Offset, leaving: Offset, entering: Offset) {
  require not start.is_zero()
  require is_first(fan, start, leaving), is_first(fan, start.opposite(), entering)
  claim can_shrink(fan, start) == not leaving.half_turn_has(entering)

  prove every spoke in fan.spokes {
    start.half_turn_has(spoke) != start.opposite().half_turn_has(spoke)
  }

  if leaving.half_turn_has(entering) {
    prove every spoke in fan.spokes {
      if start.half_turn_has(spoke) { not is_inside(fan, spoke, start) }
    } by {
      plane.narrower_gap(start, leaving, spoke, entering, entering)
    }
  } else {
    prove every spoke in fan.spokes {
      if leaving.half_turn_has(spoke) { start.half_turn_has(spoke) }
    } by {
      if not start.half_turn_has(spoke) {
        plane.narrower_gap(start, leaving, leaving, entering, spoke)
      }
    }
  }
}

// The outages come from the half turns that start at a spoke, or from any one if there are none.
spec fn is_start(fan: Fan, start: Offset) -> Bool {
  if fan.spokes.is_empty() { start == east } else { fan.spokes.has(start) }
}

spec fn is_lean(fan: Fan, limit: Int, start: Offset) -> Bool {
  half_turn_count(fan.stations, fan.center, start) <= limit and not can_shrink(fan, start)
}

// Whether these start all the lean half turns, and each just once.
spec fn are_outage_starts(fan: Fan, limit: Int, starts: [Offset]) -> Bool {
  starts.strictly_sorted((a, b) => a.is_before(b))
    and (every start in starts { is_start(fan, start) and is_lean(fan, limit, start) })
    and every other: Offset {
      if is_start(fan, other) and is_lean(fan, limit, other) {
        any start in starts { start.has_angle_of(other) }
      }
    }
}

proof fn new_angle_comes_last(starts: [Offset], spoke: Offset) {
  require not spoke.is_zero(), starts.strictly_sorted((a, b) => a.is_before(b))
  require every start in starts { not start.is_zero() and not spoke.is_before(start) }
  require if starts.last() is some(last) { not last.has_angle_of(spoke) }
  claim (starts + [spoke]).strictly_sorted((a, b) => a.is_before(b))
}

proof fn spokes_are_stations(fan: Fan) {
  claim every spoke in fan.spokes {
    any station in fan.stations { fan.center.to(station) == spoke }
  }

  claim every station in fan.stations {
    fan.center.to(station).is_zero() or fan.spokes.has(fan.center.to(station))
  }
}

// A station that comes back is at the point, or else circles it with the half turn's own start and
// some station that's outside the half turn.
proof fn station_is_needed(fan: Fan, start: Offset, failed: [Size], back: Int) {
  require is_start(fan, start), not can_shrink(fan, start)
  require every index, station in fan.stations {
    if terms.is_lost(failed, index) { start.half_turn_has(fan.center.to(station)) }
  }

  require is_working(fan.stations, failed, back)
  require start.half_turn_has(fan.center.to(fan.stations[back]))
  claim not terms.is_exposed(fan.stations, failed, fan.center)

  (stations, point) = (fan.stations, fan.center)
  spoke = point.to(stations[back])
  if spoke.is_zero() {
    pair_surrounds(stations, failed, point, back, back)
    return
  }

  spokes_are_stations(fan)
  prove fan.spokes.has(spoke) and not is_inside(fan, spoke, start)
  prove not start.half_turn_has(start)
  if stations.find_where(station => point.to(station) == start) is some(first)
      and stations.find_where(station => {
        spoke.half_turn_has(point.to(station)) and not start.half_turn_has(point.to(station))
      }) is some(third) {
    exposed_point_is_not_circled(stations, failed, point, first, back, third)
  }
}

proof fn lean_outage_has_no_spare(fan: Fan, start: Offset, outage: [Size]) {
  require is_start(fan, start), not can_shrink(fan, start)
  require terms.names_stations_once(fan.stations, outage)
  require is_half_turn(fan.stations, outage, fan.center, start)
  claim terms.has_none_to_spare(fan.stations, outage, fan.center)

  prove every back in outage {
    not terms.is_exposed(fan.stations, outage.filter(lost => lost != back), fan.center)
  } by {
    station_is_needed(fan, start, outage.filter(lost => lost != back), back)
  }
}

proof fn inner_half_turn_has_fewer(fan: Fan, failed: [Size], inner: Offset, outer: Offset) {
  require fan.spokes.has(inner), outer.half_turn_has(inner), is_inside(fan, inner, outer)
  require loses_half_turn(fan.stations, failed, fan.center, outer)
  claim loses_half_turn(fan.stations, failed, fan.center, inner)
  claim half_turn_count(fan.stations, fan.center, inner)
    < half_turn_count(fan.stations, fan.center, outer)

  spokes_are_stations(fan)
  prove not inner.half_turn_has(inner)
  prove every station in fan.stations {
    if inner.half_turn_has(fan.center.to(station)) { outer.half_turn_has(fan.center.to(station)) }
  }
}

// An outage that takes a half turn takes a lean one, since a half turn can't shrink forever.
proof fn lean_half_turn_is_lost(
  fan: Fan,
  limit: Int,
  starts: [Offset],
  failed: [Size],
  from: Offset,
) {
  require are_outage_starts(fan, limit, starts), is_start(fan, from), failed.size <= limit
  require loses_half_turn(fan.stations, failed, fan.center, from)
  claim any start in starts { loses_half_turn(fan.stations, failed, fan.center, start) }
  decreases half_turn_count(fan.stations, fan.center, from)

  if fan.spokes.first_where(spoke => from.half_turn_has(spoke) and is_inside(fan, spoke, from))
      is some(inner) {
    inner_half_turn_has_fewer(fan, failed, inner, from)
    lean_half_turn_is_lost(fan, limit, starts, failed, inner)
    return
  }

  outage_holds_half_turn(fan.stations, failed, fan.center, from)
  if starts.first_where(start => start.has_angle_of(from)) is some(found) {
    prove every station in fan.stations {
      found.half_turn_has(fan.center.to(station)) == from.half_turn_has(fan.center.to(station))
    } by {
      plane.same_angle_same_half_turn(found, from, fan.center.to(station))
    }
  }
}

proof fn exposure_takes_lean_half_turn(fan: Fan, limit: Int, starts: [Offset], failed: [Size]) {
  require are_outage_starts(fan, limit, starts), failed.size <= limit
  require terms.is_exposed(fan.stations, failed, fan.center)
  claim any start in starts { loses_half_turn(fan.stations, failed, fan.center, start) }

  (stations, point) = (fan.stations, fan.center)
  if last_working(stations, failed, point, stations.size) is none {
    lean_half_turn_is_lost(fan, limit, starts, failed, fan.spokes.first() else east)
  } else {
    exposure_takes_half_turn(stations, failed, point)
    lean_half_turn_is_lost(fan, limit, starts, failed, lost_start(stations, failed, point))
  }
}

proof fn half_turns_are_outages(fan: Fan, limit: Int, starts: [Offset], outages: [Outage]) {
  require are_outage_starts(fan, limit, starts), outages.size == starts.size
  require every i, outage in outages {
    outage.size == half_turn_count(fan.stations, fan.center, starts[i])
      and terms.names_stations_once(fan.stations, outage)
      and terms.is_exposed(fan.stations, outage, fan.center)
      and is_half_turn(fan.stations, outage, fan.center, starts[i])
  }

  claim terms.are_outages_within(fan.stations, fan.center, limit, outages)

  prove every i in 0..outages.size {
    every j in 0..i { outages[i] != outages[j] }
  } by {
    outages_differ(fan, starts[j], starts[i], outages[j], outages[i])
  }

  prove every i, outage in outages {
    terms.is_outage_within(fan.stations, fan.center, limit, outage)
  } by {
    lean_outage_has_no_spare(fan, starts[i], outage)
  }

  prove every failed: List<Size> {
    if failed.size <= limit and terms.is_exposed(fan.stations, failed, fan.center) {
      any outage in outages { terms.includes(failed, outage) }
    }
  } by {
    exposure_takes_lean_half_turn(fan, limit, starts, failed)
    if starts.find_where(start => loses_half_turn(fan.stations, failed, fan.center, start))
        is some(found) {
      prove terms.includes(failed, outages[found])
    }
  }

  none_is_left_out(fan.stations, fan.center, limit, outages)
}

// A point's depth, and the outages that expose it.
//
// As a line turns about the point, the count on one side can only fall just after the line passes a
// station. So the emptiest sides are among the half turns that start just past a station.
import ./fan { Fan, half_turn_count }
import ./hull { lean }
import ./plane { Offset, Point }
import ./terms { Share, Side }

part proofs/outages, proofs/spares, proofs/survey

const east = Offset { x: 1, y: 0 }

pub type Survey {
  pub readonly fan: Fan,
  pub readonly depth: Size,
  // Where each half turn starts that holds just `depth` stations.
  weak_starts: List<Offset>,
}
  claim terms.has_depth(@fan.stations, @fan.center, @depth)
  // Each is among the emptiest, which `depth_with` needs when it says that a site adds nothing.
  claim every start in @weak_starts {
    not start.is_zero() and half_turn_count(@fan.stations, @fan.center, start) == @depth
  }
  // None is left out, which `depth_with` needs when it says that a site adds to the depth.
  claim has_every_weak_start(@fan.stations, @fan.center, @depth, @weak_starts)

// The stations that fail, by their indexes in the list of stations, in rising order.
pub type Outage = List<Size>

// A point stays surrounded whenever fewer stations than its depth fail, and no more may.
pub proof fn depth_counts_failures(stations: [Point], point: Point, failures: Int) {
  require stations.size <= Size.max_items()
  claim terms.survives(stations, point, failures) == (failures < terms.depth(stations, point))

  depth = terms.depth(stations, point)
  terms.depth_exists(stations, point)
  prove every failed: List<Size> {
    if terms.is_exposed(stations, failed, point) { failed.size >= depth }
  } by {
    no_outage_is_below(stations, failed, point, depth)
  }

  prove every side: Side {
    if terms.count_on(side, stations, point) <= failures {
      not terms.survives(stations, point, failures)
    }
  } by {
    terms.empty_side_exposes(side, stations, terms.side_outage(side, stations, point), point)
  }
}

pub fn Survey.new(stations: [Point], point: Point) -> Survey {
  claim result.fan.stations == stations and result.fan.center == point
  claim result.depth == terms.depth(stations, point)

  fan = Fan(stations, point)
  var depth = stations.size, weak_starts = List<Offset>()
  for done, spoke in fan.spokes {
    // The depth is the least count so far, and any weak start shows that some half turn has it.
    invariant 0 <= depth <= stations.size and (depth == stations.size or not weak_starts.is_empty())
    invariant every start in fan.spokes[..done] { half_turn_count(stations, point, start) >= depth }

    // These two become the type's claims on `weak_starts`.
    invariant every start in weak_starts {
      not start.is_zero() and half_turn_count(stations, point, start) == depth
    }

    invariant every seen in fan.spokes[..done] {
      is_covered(stations, point, depth, weak_starts, seen)
    }

    count = fan.count_half_turn(spoke)
    if count < depth {
      depth = count
      weak_starts.clear()
    }

    // Spokes at one angle start the same half turn, which `depth_with` needn't try twice.
    is_repeat = weak_starts.last() is some(previous) and previous.has_angle_of(spoke)
    if count == depth and not is_repeat { weak_starts.push(spoke) }
  }

  prove every station in stations { station == point or fan.spokes.has(point.to(station)) }
  proof least_half_turn_is_depth(stations, point, weak_starts.first() else east, depth)
  Survey { fan, depth, weak_starts }
}

// Lists every outage of at most `limit` stations that exposes the point and has none to spare. If
// the point is outside already, that's just the outage in which nothing fails.
pub fn outages_within(stations: [Point], point: Point, limit: Size) -> List<Outage> {
  claim terms.are_outages_within(stations, point, limit, result)
  claim if limit == terms.depth(stations, point) {
    terms.are_smallest_outages(stations, point, result)
  }

  fan = Fan(stations, point)
  starts = outage_starts(fan, limit)
  outages = starts.map(start => outage_from(fan, start))
  proof half_turns_are_outages(fan, limit, starts, outages)
  proof outages_at_depth_are_smallest(stations, point, limit, outages)
  outages
}

// Where each half turn starts that holds at most `limit` stations, and has none to spare.
fn outage_starts(fan: Fan, limit: Size) -> List<Offset> {
  claim are_outage_starts(fan, limit, result)

  // If all the stations are at the point itself, any half turn holds them all.
  if fan.spokes.is_empty() {
    return if fan.count_half_turn(east) <= limit { [east] } else { [] }
  }

  var starts = List<Offset>()
  for done, spoke in fan.spokes {
    invariant every start in starts { fan.spokes[..done].has(start) and is_lean(fan, limit, start) }
    invariant every seen in fan.spokes[..done] {
      if is_lean(fan, limit, seen) {
        any start in starts { start.has_angle_of(seen) }
      }
    }

    is_repeat = starts.last() is some(previous) and previous.has_angle_of(spoke)
    if not is_repeat and fan.count_half_turn(spoke) <= limit and not has_spare(fan, spoke) {
      proof new_angle_comes_last(starts, spoke)
      starts.push(spoke)
    }
  }

  starts
}

// Whether the half turn that starts just past a spoke has a station to spare. It does if, as it
// turns on, its first station leaves it before another one comes in.
fn has_spare(fan: Fan, start: Offset) -> Bool {
  proved require fan.spokes.has(start)
  claim result == can_shrink(fan, start)

  leaving = fan.first_in_half_turn(start) else return false
  entering = fan.first_in_half_turn(start.opposite()) else panic("the start is one of the spokes")
  proof first_spokes_decide(fan, start, leaving, entering)
  not leaving.half_turn_has(entering)
}

fn outage_from(fan: Fan, start: Offset) -> Outage {
  claim result.size == half_turn_count(fan.stations, fan.center, start)
  claim terms.names_stations_once(fan.stations, result)
  claim terms.is_exposed(fan.stations, result, fan.center)
  claim is_half_turn(fan.stations, result, fan.center, start)

  var outage = List<Size>()
  for index, station in fan.stations {
    invariant terms.names_stations_once(fan.stations[..index], outage)

    if start.half_turn_has(fan.center.to(station)) { outage.push(index) }
  }

  proof losing_half_turn_exposes(fan.stations, fan.center, start, outage)
  outage
}

// The depth that the point would have with one more station, at `site`.
pub fn Survey.depth_with(self, site: Point) -> Size {
  claim result == terms.depth(@fan.stations + [site], @fan.center)

  spoke = @fan.center.to(site)
  if @weak_starts.first_where(start => not start.half_turn_has(spoke)) is some(missed) {
    proof depth_stays(@fan.stations, @fan.center, site, missed)
    return @depth
  }

  // The site also starts a half turn of its own, which it isn't in.
  if not spoke.is_zero() and @fan.count_half_turn(spoke) == @depth {
    proof depth_stays(@fan.stations, @fan.center, site, spoke)
    return @depth
  }

  proof weak_starts_cover_emptiest(self, site)
  proof depth_rises(@fan.stations, @fan.center, site)
  @depth + 1
}

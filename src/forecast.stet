// The fault points' depths as a few sites are built, without surveying them again for each.
//
// A point's depth is the least count of any half turn that starts just past a station. One more
// station raises it by at most 1, so only the half turns that are nearly the emptiest can matter.
// Of those, one can stand in for another if it stays as empty, whichever of the sites are built.
import parallel
import ./fan { Fan, half_turn_count }
import ./plane { Offset, Point }
import ./survey
import ./terms

part proofs/forecast

// With less room than this, too few sets follow to repay comparing the half turns with each other.
const room_to_compare = 3

pub type Forecast {
  pub readonly stations: [Point],
  pub readonly fault_points: [Point],
  pub readonly sites: [Point],
  pub readonly built: List<Point>,
  pub readonly room: Size,  // How many more sites may be built.
  // Sites are built in their order, so those before this one can't be.
  pub readonly next_site: Size,
  // How many of today's stations are in the half turn just past each site, at each fault point.
  counts_today: Frozen<List<List<Size>>>,
  weaknesses: List<Weakness>,
}
  claim @counts_today.size == @sites.size and @weaknesses.size == @fault_points.size
  claim @next_site <= @sites.size
  claim every site, counts in @counts_today {
    counts.size == @fault_points.size and every i, point in @fault_points {
      is_count_past(@stations, point, @sites[site], counts[i])
    }
  }
  claim every i, weakness in @weaknesses {
    weakness.point == @fault_points[i]
      and is_weakness(@stations + @built, @sites[@next_site..], @room, weakness)
  }

// A fault point, with the half turns that could be its emptiest before the room runs out.
data Weakness { point: Point, depth: Size, half_turns: List<HalfTurn> }
data HalfTurn { start: Offset, count: Size }

pub fn Forecast.new(
  stations: [Point],
  fault_points: [Point],
  sites: [Point],
  room: Size,
) -> Forecast {
  claim result.stations == stations
    and result.fault_points == fault_points
    and result.sites == sites
  claim result.built.is_empty() and result.room == room and result.next_site == 0

  by_point = parallel.map(fault_points, point => {
    around = Fan(stations, point)
    (counts_past(around, sites), Weakness(around, sites, room))
  })

  // The counts are found by point, but read many times over by site.
  counts = parallel.filled_by(sites.size, site => by_point.map(((row, _)) => row[site]))
  weaknesses = by_point.map(((_, weakness)) => weakness)
  Forecast {
    stations,
    fault_points,
    sites,
    built: [],
    room,
    next_site: 0,
    counts_today: Frozen.of(counts),
    weaknesses,
  }
}

fn counts_past(around: Fan, sites: [Point]) -> List<Size> {
  claim are_counts_past(around.stations, around.center, sites, result)

  sites.map(site => {
    spoke = around.center.to(site)
    if spoke.is_zero() { around.stations.size } else { around.count_half_turn(spoke) }
  })
}

pub fn Forecast.depths(self) -> List<Size> {
  claim terms.are_depths(@stations + @built, @fault_points, result)

  @weaknesses.map(weakness => weakness.depth)
}

// The depths if one more site were built. This is much quicker than `with_site`.
pub fn Forecast.depths_with(self, site: Size) -> List<Size> {
  require @next_site <= site < @sites.size, @room > 0
  claim terms.are_depths(@stations + @built + [@sites[site]], @fault_points, result)

  List.filled_by(@weaknesses.size, i => {
    @weaknesses[i].depth_with(@stations, @built, @sites[site], @counts_today[site][i])
  })
}

// The forecast once a site is built, with room for so many more.
pub fn Forecast.with_site(self, site: Size, room: Size) -> Forecast {
  require @next_site <= site < @sites.size, room < @room
  claim result.stations == @stations
    and result.fault_points == @fault_points
    and result.sites == @sites
  claim result.built == @built + [@sites[site]]
    and result.room == room
    and result.next_site == site + 1

  later = @sites[site + 1..]
  weaknesses = List.filled_by(@weaknesses.size, i => {
    proof fewer_sites(@stations + @built, @sites, @next_site, site, @room, room, @weaknesses[i])
    @weaknesses[i].with_site(@stations, @built, @sites[site], @counts_today[site][i], later, room)
  })

  Forecast { ..self, built: @built + [@sites[site]], room, next_site: site + 1, weaknesses }
}

fn Weakness.new(around: Fan, sites: [Point], room: Size) -> Weakness {
  claim result.point == around.center and is_weakness(around.stations, sites, room, result)

  (stations, point) = (around.stations, around.center)
  var half_turns =
    around.spokes.map(start => HalfTurn { start, count: around.count_half_turn(start) })
  prove every station in stations { station == point or around.spokes.has(point.to(station)) }

  // If there are no spokes, all the stations are at the point itself.
  depth = half_turns.min_by(turn => turn.count)?.count else stations.size
  proof least_count_is_depth(stations, point, half_turns, depth)
  proof stand_ins_are_enough(stations, point, sites, depth + room, half_turns)
  keep_needed(edit half_turns, point, sites, depth, room)
  Weakness { point, depth, half_turns }
}

fn keep_needed(
  edit half_turns: List<HalfTurn>,
  point: Point,
  sites: [Point],
  depth: Size,
  room: Size,
) {
  claim are_stand_ins(half_turns, point, sites, depth + room, old half_turns)

  half_turns.retain(turn => turn.count < depth + room)
  if room >= room_to_compare { half_turns = stand_ins(half_turns, point, sites) }
}

// Those of the half turns that stand in for them all. There are at most two for each site.
fn stand_ins(half_turns: [HalfTurn], point: Point, sites: [Point]) -> List<HalfTurn> {
  claim every turn in result { half_turns.has(turn) }
  claim every turn in half_turns { has_stand_in(result, point, sites, turn.start, turn.count) }

  var kept = List<HalfTurn>()
  for done, turn in half_turns {
    invariant every seen in half_turns[..done] {
      has_stand_in(kept, point, sites, seen.start, seen.count)
    }

    // They come mostly in order of angle, so the last that was kept is the likeliest.
    if kept.last_where(other => other.stands_in_for(turn, point, sites)) is none {
      kept.retain(other => not turn.stands_in_for(other, point, sites))
      kept.push(turn)
    }
  }

  kept
}

// Whether this half turn stays at least as empty as the other, whichever of the sites are built.
fn HalfTurn.stands_in_for(self, other: HalfTurn, point: Point, sites: [Point]) -> Bool {
  claim result == is_stand_in(self, point, sites, other.start, other.count)

  @count <= other.count and sites.all(site => {
    other.start.half_turn_has(point.to(site)) or not @start.half_turn_has(point.to(site))
  })
}

fn Weakness.depth_with(
  self,
  stations: [Point],
  built: [Point],
  site: Point,
  count_today: Size,
) -> Size {
  proved require is_weakness(stations + built, [site], 1, self)
  proved require is_count_past(stations, @point, site, count_today)
  claim result == terms.depth(stations + built + [site], @point)

  spoke = @point.to(site)
  if @half_turns.first_where(turn => turn.count == @depth and not turn.start.half_turn_has(spoke))
      is some(missed) {
    proof survey.depth_stays(stations + built, @point, site, missed.start)
    return @depth
  }

  // The site also starts a half turn of its own, which it isn't in.
  may_be_emptiest = not spoke.is_zero() and count_today <= @depth
  if may_be_emptiest and count_today + @count_past(spoke, built) == @depth {
    proof survey.depth_stays(stations + built, @point, site, spoke)
    return @depth
  }

  proof stand_ins_cover_emptiest(stations + built, self, site)
  proof survey.depth_rises(stations + built, @point, site)
  @depth + 1
}

fn Weakness.with_site(
  self,
  stations: [Point],
  built: [Point],
  site: Point,
  count_today: Size,
  later: [Point],
  room: Size,
) -> Weakness {
  proved require is_weakness(stations + built, [site] + later, room + 1, self)
  proved require is_count_past(stations, @point, site, count_today)
  claim result.point == @point and is_weakness(stations + built + [site], later, room, result)

  spoke = @point.to(site)
  depth = @depth_with(stations, built, site, count_today)
  var half_turns = @half_turns.map(turn => {
    HalfTurn { ..turn, count: turn.count + Int(turn.start.half_turn_has(spoke)) }
  })

  prove are_counted(stations + built + [site], @point, half_turns)
  if not spoke.is_zero() {
    half_turns.push(HalfTurn { start: spoke, count: count_today + @count_past(spoke, built) })
  }

  prove are_counted(stations + built + [site], @point, half_turns)
  proof starts_carry_over(stations + built, self, site, later, room, depth, half_turns)
  proof stand_ins_are_enough(stations + built + [site], @point, later, depth + room, half_turns)
  keep_needed(edit half_turns, @point, later, depth, room)
  Weakness { point: @point, depth, half_turns }
}

fn Weakness.count_past(self, start: Offset, built: [Point]) -> Size {
  built.count(station => start.half_turn_has(@point.to(station)))
}

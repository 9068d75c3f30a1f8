// The fault points' depths as a few sites are built, without surveying them again for each.
//
// A point's depth is the least count of any half turn that starts just past a station. One more
// station raises it by at most 1, so only the half turns that are nearly the emptiest can matter.
import parallel
import ./fan { Fan }
import ./plane { Offset, Point }
import ./survey { Survey }

pub type Forecast {
  pub readonly stations: [Point],
  pub readonly fault_points: [Point],
  pub readonly sites: [Point],
  pub readonly built: List<Point>,
  pub readonly room: Size,  // How many more sites may be built.
  // For each fault point, how many of today's stations are in the half turn just past each site.
  counts_today: Frozen<List<List<Size>>>,
  weaknesses: List<Weakness>,
}

// A fault point, with the half turns that could be its emptiest before the room runs out.
data Weakness { point: Point, depth: Size, half_turns: List<HalfTurn> }
data HalfTurn { start: Offset, count: Size }

pub fn Forecast.new(
  stations: [Point],
  fault_points: [Point],
  sites: [Point],
  room: Size,
) -> Forecast {
  counts = parallel.map(fault_points, point => counts_past(stations, point, sites))
  weaknesses = parallel.map(fault_points, point => Weakness(stations, point, room))
  Forecast {
    stations,
    fault_points,
    sites,
    built: [],
    room,
    counts_today: Frozen.of(counts),
    weaknesses,
  }
}

fn counts_past(stations: [Point], point: Point, sites: [Point]) -> List<Size> {
  around = Fan(stations, point)
  sites.map(site => {
    if site == point { stations.size } else { around.count_half_turn(point.to(site)) }
  })
}

pub fn Forecast.depths(self) -> List<Size> { @weaknesses.map(weakness => weakness.depth) }

// The depths if one more site were built. This is much quicker than `with_site`.
pub fn Forecast.depths_with(self, site: Size) -> List<Size> {
  require site < @sites.size, @room > 0

  List.filled_by(@weaknesses.size, i => {
    @weaknesses[i].depth_with(@sites[site], @counts_today[i][site], @built)
  })
}

// The forecast once a site is built, with room for so many more.
pub fn Forecast.with_site(self, site: Size, room: Size) -> Forecast {
  require site < @sites.size, room < @room

  weaknesses = List.filled_by(@weaknesses.size, i => {
    @weaknesses[i].with_site(@sites[site], @counts_today[i][site], @built, room)
  })

  Forecast { ..self, built: @built + [@sites[site]], room, weaknesses }
}

fn Weakness.new(stations: [Point], point: Point, room: Size) -> Weakness {
  today = Survey(stations, point)
  half_turns = today.fan.spokes
    .map(start => HalfTurn { start, count: today.fan.count_half_turn(start) })
    .filter(turn => turn.count < today.depth + room)
  Weakness { point, depth: today.depth, half_turns }
}

fn Weakness.depth_with(self, site: Point, count_today: Size, built: [Point]) -> Size {
  spoke = @point.to(site)
  if @half_turns.any(turn => turn.count == @depth and not turn.start.half_turn_has(spoke)) {
    return @depth
  }

  // The site also starts a half turn of its own, which it isn't in.
  may_be_emptiest = not spoke.is_zero() and count_today <= @depth
  if may_be_emptiest and count_today + @count_past(spoke, built) == @depth { return @depth }
  @depth + 1
}

fn Weakness.with_site(
  self,
  site: Point,
  count_today: Size,
  built: [Point],
  room: Size,
) -> Weakness {
  spoke = @point.to(site)
  depth = @depth_with(site, count_today, built)
  var half_turns = @half_turns.map(turn => {
    HalfTurn { ..turn, count: turn.count + Int(turn.start.half_turn_has(spoke)) }
  })

  if not spoke.is_zero() {
    half_turns.push(HalfTurn { start: spoke, count: count_today + @count_past(spoke, built) })
  }

  half_turns.retain(turn => turn.count < depth + room)
  Weakness { point: @point, depth, half_turns }
}

fn Weakness.count_past(self, start: Offset, built: [Point]) -> Size {
  built.count(station => start.half_turn_has(@point.to(station)))
}

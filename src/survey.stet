// A point's depth, and the smallest outages that expose it.
//
// As a line turns about the point, the count on one side can only fall just after the line passes a
// station. So the emptiest sides are among the half turns that start just past a station.
import ./fan { Fan }
import ./plane { Offset, Point }

pub type Survey {
  pub readonly fan: Fan,
  pub readonly depth: Size,
  // Where each half turn starts that holds just `depth` stations.
  weak_starts: List<Offset>,
}

// The stations that fail, by their positions in the list of stations, in rising order.
pub type Outage = List<Size>

pub fn Survey.new(stations: [Point], point: Point) -> Survey {
  fan = Fan(stations, point)
  var depth = stations.size, weak_starts = List<Offset>()
  for spoke in fan.spokes {
    count = fan.count_half_turn(spoke)
    if count < depth {
      depth = count
      weak_starts.clear()
    }

    is_repeat = weak_starts.last() is some(previous) and not previous.is_before(spoke)
    if count == depth and not is_repeat { weak_starts.push(spoke) }
  }

  Survey { fan, depth, weak_starts }
}

// Lists every smallest outage that leaves the point outside the hull of the remaining stations. If
// it's outside already, that's the outage in which nothing fails.
pub fn Survey.smallest_outages(self) -> List<Outage> {
  // If all the stations are at the point itself, any half turn holds them all.
  if @weak_starts.is_empty() { return [@outage_from(Offset { x: 1, y: 0 })] }
  @weak_starts.map(start => @outage_from(start))
}

fn Survey.outage_from(self, start: Offset) -> Outage {
  var outage = List<Size>()
  for index, station in @fan.stations {
    if start.half_turn_has(@fan.center.to(station)) { outage.push(index) }
  }

  outage
}

// The depth that the point would have with one more station, at `site`.
pub fn Survey.depth_with(self, site: Point) -> Size {
  spoke = @fan.center.to(site)
  if @weak_starts.any(start => not start.half_turn_has(spoke)) { return @depth }

  // The site also starts a half turn of its own, which it isn't in.
  if not spoke.is_zero() and @fan.count_half_turn(spoke) == @depth { return @depth }
  @depth + 1
}

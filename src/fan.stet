// The stations as they're seen from one point, sorted by angle so that any half turn can be counted
// by binary search.
import ./plane { Offset, Point }

pub type Fan {
  pub readonly stations: [Point],
  pub readonly center: Point,
  pub readonly spokes: List<Offset>,  // One for each station that isn't at the center.
}

pub fn Fan.new(stations: [Point], center: Point) -> Fan {
  var spokes = stations.map(station => center.to(station)).filter(spoke => not spoke.is_zero())
  spokes.sort_with((a, b) => a.is_before(b))
  Fan { stations, center, spokes }
}

// Counts the stations in the half turn that starts just past `start`.
pub fn Fan.count_half_turn(self, start: Offset) -> Int {
  require not start.is_zero()

  between = @count_up_to(start.opposite()) - @count_up_to(start)
  if start.is_northern() { @count_at_center() + between } else { @stations.size + between }
}

pub fn Fan.count_at_center(self) -> Int { @stations.size - @spokes.size }

// Counts the spokes whose angle is at most that of `direction`.
fn Fan.count_up_to(self, direction: Offset) -> Int {
  @spokes.partition_point(spoke => not direction.is_before(spoke))
}

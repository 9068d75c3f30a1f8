// The stations as they're seen from one point, sorted by angle so that any half turn can be counted
// by binary search.
import ./plane { Offset, Point }

part proofs/fan

pub type Fan {
  pub readonly stations: [Point],
  pub readonly center: Point,
  pub readonly spokes: List<Offset>,  // One for each station that isn't at the center.
}
  claim every spoke in @spokes { not spoke.is_zero() }
  claim is_permutation(@spokes, unsorted_spokes(@stations, @center))
  claim @spokes.sorted((a, b) => a.is_before(b))

pub spec fn unsorted_spokes(stations: [Point], center: Point) -> [Offset] {
  stations.map(station => center.to(station)).filter(spoke => not spoke.is_zero())
}

pub spec fn half_turn_count(stations: [Point], center: Point, start: Offset) -> Int {
  stations.count(station => start.half_turn_has(center.to(station)))
}

pub fn Fan.new(stations: [Point], center: Point) -> Fan {
  var spokes = stations.map(station => center.to(station)).filter(spoke => not spoke.is_zero())
  proof angles_can_be_sorted(spokes)  // A zero offset has no angle, and would spoil the order.
  spokes.sort_with((a, b) => a.is_before(b))
  Fan { stations, center, spokes }
}

// Counts the stations in the half turn that starts just past `start`.
pub fn Fan.count_half_turn(self, start: Offset) -> Int {
  require not start.is_zero()
  claim result == half_turn_count(@stations, @center, start)

  proof count_by_spokes(@stations, @center, start)
  proof count_by_angle(@spokes, start)
  between = @count_up_to(start.opposite()) - @count_up_to(start)
  if start.is_northern() { @count_at_center() + between } else { @stations.size + between }
}

// The spoke that's met first in the half turn that starts just past `start`, if that has any.
pub fn Fan.first_in_half_turn(self, start: Offset) -> Offset? {
  require not start.is_zero()
  claim if result is some(first) { @spokes.has(first) and start.half_turn_has(first) }
  claim every spoke in @spokes {
    if start.half_turn_has(spoke) { result is some(first) and first.cross(spoke) >= 0 }
  }

  // After the last spoke, the turn goes on through east to the first.
  next = try (@spokes.get(@count_up_to(start)) else @spokes.first())
  prove every spoke in @spokes {
    if start.half_turn_has(spoke) { start.half_turn_has(next) and next.cross(spoke) >= 0 }
  } by {
    plane.next_angle_is_first(start, next, spoke)
  }

  if start.half_turn_has(next) { next } else { none }
}

pub fn Fan.count_at_center(self) -> Int { @stations.size - @spokes.size }

// Counts the spokes whose angle is at most that of `direction`.
fn Fan.count_up_to(self, direction: Offset) -> Int {
  require not direction.is_zero()
  claim result == @spokes.count(spoke => not direction.is_before(spoke))
  claim every i, spoke in @spokes { direction.is_before(spoke) == (i >= result) }

  prove every i in 0..@spokes.size {
    every j in 0..i {
      if direction.is_before(@spokes[j]) { direction.is_before(@spokes[i]) }
    }
  }

  @spokes.partition_point(spoke => not direction.is_before(spoke))
}

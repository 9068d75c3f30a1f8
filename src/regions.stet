// The nested regions of each depth.
//
// A point has depth k or more if it's in every half-plane that leaves out fewer than k stations.
// The half-planes whose lines pass through two stations are enough to say so, unless all the
// stations line up. The four that face north, south, east and west then mark the ends.
import parallel
import ./convex { Convex }
import ./fan { Fan }
import ./half_planes { HalfPlane }
import ./plane { Point }

// All the ground of at least this depth, with its edge. The corners go counterclockwise, and there
// are just two for a segment, or one for a point.
pub data Region { depth: Size, corners: List<Point> }

// The half-plane to the left of a line from one station to another. There are about as many as the
// square of the number of stations, so it's kept small.
data Chord { from: u32, to: u32 }

// Returns the regions from depth 1, which is the hull, to the deepest that there is.
pub fn nested(stations: [Point]) -> List<Region> {
  xs = stations.map(station => station.x).sorted()
  ys = stations.map(station => station.y).sorted()
  chords = chords_by_stations_left_out(stations)
  bounds = parallel.filled_by(stations.size, left_out => {
    opposite = stations.size - 1 - left_out
    var shape = Convex.box(
      Point { x: xs[left_out], y: ys[left_out] },
      Point { x: xs[opposite], y: ys[opposite] },
    )
    for chord in chords[left_out] {
      through = stations[chord.from]
      shape.cut(HalfPlane { through, along: through.to(stations[chord.to]) })
    }

    shape
  })

  var regions = List<Region>(), shape = copy bounds.first() else return []
  for left_out, bound in bounds {
    shape.intersect(bound)
    if shape.is_empty() { break }
    regions.push(Region { depth: left_out + 1, corners: shape.corners() })
  }

  regions
}

// Stations on a chord's line, past its end, are counted as left out. That only delays the chord to
// a deeper region, and the chord to the last station on the same line has the true count.
fn chords_by_stations_left_out(stations: [Point]) -> List<List<Chord>> {
  var chords = List.filled(stations.size, List<Chord>())
  for to, end in stations {
    fan = Fan(stations, end)
    for from, start in stations {
      if start == end { continue }
      left_out = fan.count_half_turn(end.to(start)) - fan.count_at_center()
      chords[left_out].push(Chord { from: u32(from), to: u32(to) })
    }
  }

  chords
}

// In the plane's square units, from the rounded corners.
pub fn Region.area(self) -> F64 {
  var doubled = i128(0)
  for index in 2..@corners.size {
    doubled += @corners[0].to(@corners[index - 1]).cross(@corners[0].to(@corners[index]))
  }

  F64(doubled.abs()) / 2.0
}

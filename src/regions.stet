// The nested regions of each depth.
//
// A point has depth k or more if it's in every half-plane that leaves out fewer than k stations.
// The half-planes whose lines pass through two stations are enough to say so, unless all the
// stations line up. The four that face north, south, east and west then mark the ends.
import parallel
import ./convex { Convex }
import ./fan { Fan }
import ./half_planes { height, left_of }
import ./hull
import ./plane { Coordinate, Point }
import ./terms { Outline, Side, Spot, count_at, is_as_deep, is_on, spot_at }

part proofs/regions

// All the ground of at least this depth, with its edge. The corners go counterclockwise, and there
// are just two for a segment, or one for a point.
pub data Region { depth: Size, corners: List<Point> }

// The half-plane to the left of a line from one station to another. There are about as many as the
// square of the number of stations, so it's kept small.
data Chord { from: u32, to: u32 }

// Whether there's a true region for each depth in turn, and no ground is deeper than the last.
pub spec fn are_regions(stations: [Point], regions: [Region]) -> Bool {
  (every index, region in regions {
    region.depth == index + 1 and terms.are_region_corners(stations, region.corners, region.depth)
  }) and every spot: Spot { not is_as_deep(stations, spot, regions.size + 1) }
}

// Returns the regions from depth 1, which is the hull, to the deepest that there is.
pub fn nested(stations: [Point]) -> List<Region> {
  claim are_regions(stations, result)

  bounds = bounds_by_stations_left_out(stations)
  proof none_is_deeper_than_all(stations)
  var regions = List<Region>(), shape = copy bounds.first() else return []
  for left_out, bound in bounds {
    invariant regions.size == left_out
    invariant every spot: Spot {
      shape.has(spot) == is_as_deep(stations, spot, max(left_out, 1))
    }

    shape.intersect(bound)
    if shape.is_empty() { break }
    corners = shape.corners()
    proof shape_is_region(stations, shape, corners, left_out + 1)
    regions.push(Region { depth: left_out + 1, corners })
  }

  regions
}

// For each number of stations, the shape within all the half-planes that leave out that many.
fn bounds_by_stations_left_out(stations: [Point]) -> List<Convex> {
  claim result.size == stations.size
  claim every left_out, bound in result { picks_deeper_ground(stations, bound, left_out) }

  xs = stations.map(station => station.x).sorted()
  ys = stations.map(station => station.y).sorted()
  chords = chords_by_stations_left_out(stations)
  parallel.filled_by(
    stations.size,
    left_out => bound_leaving_out(left_out, stations, xs, ys, chords[left_out]),
  )
}

fn bound_leaving_out(
  left_out: Size,
  stations: [Point],
  xs: [Coordinate],
  ys: [Coordinate],
  chords: [Chord],
) -> Convex {
  proved require left_out < stations.size, are_chords(stations, chords, left_out)
  proved require are_in_order(xs, stations.map(station => station.x))
  proved require are_in_order(ys, stations.map(station => station.y))
  claim picks_deeper_ground(stations, result, left_out)

  opposite = stations.size - 1 - left_out
  var shape = Convex.box(
    Point { x: xs[left_out], y: ys[left_out] },
    Point { x: xs[opposite], y: ys[opposite] },
  )
  prove every spot: Spot {
    shape.has(spot) == is_squarely_deeper(stations, spot, left_out)
  } by {
    box_counts_square_sides(stations, xs, ys, spot, left_out)
  }

  for done, chord in chords {
    invariant every spot: Spot {
      shape.has(spot)
        == (is_squarely_deeper(stations, spot, left_out)
          and is_within(stations, chords[..done], spot))
    }

    shape.cut(left_of(stations[chord.from], stations[chord.to]))
  }

  prove every spot: Spot {
    if is_as_deep(stations, spot, left_out) {
      shape.has(spot) == is_as_deep(stations, spot, left_out + 1)
    }
  } by {
    chords_and_box_decide(stations, chords, spot, left_out)
  }

  shape
}

// Stations on a chord's line, past its end, are counted as left out. That only delays the chord to
// a deeper region, and the chord to the last station on the same line has the true count.
fn chords_by_stations_left_out(stations: [Point]) -> List<List<Chord>> {
  claim result.size == stations.size
  claim every left_out, chords in result { are_chords(stations, chords, left_out) }

  var chords = List.filled(stations.size, List<Chord>())
  for to, end in stations {
    fan = Fan(stations, end)
    for from, start in stations {
      invariant are_filed(stations, chords, to, from)

      if start == end { continue }
      left_out = fan.count_half_turn(end.to(start)) - fan.count_at_center()
      proof half_turn_counts_left_out(stations, start, end)
      prove left_out == count_left_out(stations, start, end)
      chords[left_out].push(Chord { from: u32(from), to: u32(to) })
    }
  }

  chords
}

// In the plane's square units, from the rounded corners.
pub fn Region.area(self) -> F64 {
  var doubled = i128(0)
  for index in 2..@corners.size {
    doubled += @corners[0].to(@corners[index - 1]).cross(@corners[0].to(@corners[index]))
  }

  F64(doubled.abs()) / 2.0
}

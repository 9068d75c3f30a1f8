// A slow, plain way to find the regions of stations that aren't on a grid, whose corners are
// fractions. It uses the proved depth of a point, and none of the code that finds regions.
import ./model { at }
import ./plane { Point }
import ./survey { Survey }

// Within this range, all the products below fit.
type Reach = Int where -10_000 <= it <= 10_000
pub data Position { x: Reach, y: Reach }

// The place (x / scale, y / scale), in lowest terms.
data Fraction { x: Int, y: Int, scale: Int }

// Each region's rounded corners, counterclockwise from any one of them.
pub fn outlines(stations: [Position]) -> List<List<Point>> {
  candidates = possible_corners(stations).map(place => (place, depth(stations, place)))
  List.filled_by(candidates.map(found => found.1).max() else 0, index => {
    hull(candidates.filter(found => found.1 > index).map(found => found.0))
      .map(corner => at(nearest(corner.x, corner.scale), nearest(corner.y, corner.scale)))
  })
}

// The stations, and each place where a line through two of them crosses a segment between two.
fn possible_corners(stations: [Position]) -> List<Fraction> {
  var found = Set.of(stations.map(station => Fraction { x: station.x, y: station.y, scale: 1 }))
  pairs = stations.flat_map(from => stations.map(to => (from, to)))
  for (a, b) in pairs {
    for (c, d) in pairs {
      scale = (b.x - a.x) * (d.y - c.y) - (b.y - a.y) * (d.x - c.x)
      along = (c.x - a.x) * (d.y - c.y) - (c.y - a.y) * (d.x - c.x)
      if not (0 < along < scale) { continue }
      (x, y) = (a.x * scale + (b.x - a.x) * along, a.y * scale + (b.y - a.y) * along)
      common = scale.gcd(x).gcd(y)
      found.add(Fraction { x: x / common, y: y / common, scale: scale / common })
    }
  }

  found.keys()
}

fn depth(stations: [Position], place: Fraction) -> Int {
  enlarged = stations.map(station => at(station.x * place.scale, station.y * place.scale))
  Survey(enlarged, at(place.x, place.y)).depth
}

fn hull(take places: List<Fraction>) -> List<Fraction> {
  if places.size == 1 { return places }
  places.sort_with((a, b) => {
    (i128(a.x) * b.scale, i128(a.y) * b.scale) < (i128(b.x) * a.scale, i128(b.y) * a.scale)
  })

  left_turns(places) + left_turns(places.reversed())
}

// The way round the outside from the first place to the last, which is left off.
fn left_turns(places: [Fraction]) -> List<Fraction> {
  var path = List<Fraction>()
  for place in places {
    while path.size >= 2 and turn(path[path.size - 2], path[path.size - 1], place) <= 0 {
      _ = path.pop()
    }

    path.push(place)
  }

  _ = path.pop()
  path
}

fn turn(a: Fraction, b: Fraction, c: Fraction) -> i128 {
  i128(a.x) * (i128(b.y) * c.scale - i128(c.y) * b.scale)
    + i128(b.x) * (i128(c.y) * a.scale - i128(a.y) * c.scale)
    + i128(c.x) * (i128(a.y) * b.scale - i128(b.y) * a.scale)
}

fn nearest(value: Int, scale: Int) -> Int {
  value.mul_div(1, scale, :half_even) else panic("a scale is positive")
}

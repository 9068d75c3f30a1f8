import random
import ./fractions { Position }
import ./model { Cell, Cells, at, fine_scale }
import ./survey { Survey }

fn outlines(stations: [Point]) -> List<List<Point>> {
  nested(stations).map(region => region.corners)
}

test "a square's center is a region of one point" {
  square = [at(0, 0), at(4, 0), at(4, 4), at(0, 4)]
  expect outlines(square) == [copy square[..], [at(2, 2)]]
  expect nested(square).map(region => (region.depth, region.area())) == [(1, 16.0), (2, 0.0)]
}

test "stations in a line give nested segments" {
  (x, y) = each((1, 0), (0, 1), (2, 3), (-2, 3))
  line = List.filled_by(5, index => at(index * x, index * y))
  expect outlines(line) == [[line[0], line[4]], [line[1], line[3]], [line[2]]]
}

test "stations that share a position each add a level" {
  triangle: List<Point> = [at(0, 0), at(4, 0), at(0, 4)]
  expect outlines(triangle + triangle) == [triangle, triangle]
  expect outlines([at(3, 3), at(3, 3)]) == [[at(3, 3)], [at(3, 3)]]
  expect outlines([]) == []
}

test "each region is the hull of the stations and crossings that are deep enough" (cells: Cells) {
  stations = model.place_all(cells, fine_scale)
  lines = cells.flat_map(from => cells.map(to => (from, to)))
  candidates = stations + model.crossings(lines)
  depths = Map.of(candidates, point => (point, Survey(stations, point).depth))
  found = outlines(stations)
  expect found.size == (depths.values().max() else 0)
  for index, corners in found {
    model.expect_outline(corners, candidates.filter(point => depths[point] > index))
  }
}

test "in a larger network, a point is in as many regions as its depth" {
  var rng = random.new(u64(each(0..10)))
  cells = List.filled_by(60, _ => Cell { x: rng.below(5) - 2, y: rng.below(5) - 2 })
  stations = model.place_all(cells, fine_scale)
  found = outlines(stations)
  for x in -25..=25 {
    for y in -25..=25 {
      point = at(x * fine_scale / 12, y * fine_scale / 12)
      expect found.count(corners => model.is_in_hull(corners, point))
        == Survey(stations, point).depth
    }
  }
}

fn expect_model_outlines(stations: [Position]) {
  found = outlines(stations.map(station => at(station.x, station.y)))
  expected = fractions.outlines(stations)
  expect found.map(corners => from_least(corners)) == expected.map(corners => from_least(corners))
}

// An outline may start at any corner, so this picks one way to write it.
fn from_least(corners: [Point]) -> List<(Int, Int)> {
  pairs = corners.map(corner => (Int(corner.x), Int(corner.y)))
  List.filled_by(pairs.size, start => pairs[start..] + pairs[..start]).sorted()[0]
}

type Positions = List<Position> where it.size <= 8

test "off the grid, the corners and their order match exact fractions" (stations: Positions) {
  expect_model_outlines(stations)
}

// At the smallest reach, several corners often round to one point.
test "scattered stations match exact fractions too" (seed: u64) {
  var rng = random.new(seed)
  for reach in [5, 100, 10_000] {
    expect_model_outlines(List.filled_by(3 + rng.below(10), _ => {
      Position { x: rng.below(2 * reach + 1) - reach, y: rng.below(2 * reach + 1) - reach }
    }))
  }
}

test "across the whole plane, the depth changes at each edge, and the areas are right" (seed: u64) {
  var rng = random.new(seed)
  far = plane.max_coordinate
  stations = List.filled_by(30, _ => at(rng.below(2 * far) - far, rng.below(2 * far) - far))
  for region in nested(stations) {
    // The deepest region can be a lone station, which has no edge.
    if region.corners is [point] {
      expect Survey(stations, point).depth == region.depth and region.area() == 0.0
      expect Survey(stations, at(point.x + 1, point.y)).depth < region.depth
      continue
    }

    var area = 0.0
    for index, from in region.corners {
      to = region.corners[(index + 1) % region.corners.size]
      area += F64(from.x + to.x - 2 * region.corners[0].x) * F64(to.y - from.y) / 2.0

      // Two units are more than the rounding of the corners and of their middle.
      (x, y) = ((from.x + to.x) / 2, (from.y + to.y) / 2)
      (in_x, in_y) = (2 * (from.y - to.y).sign(), 2 * (to.x - from.x).sign())
      expect Survey(stations, at(x + in_x, y + in_y)).depth >= region.depth
      expect Survey(stations, at(x - in_x, y - in_y)).depth < region.depth
    }

    expect (region.area() / area - 1.0).abs() < 1e-9
  }
}

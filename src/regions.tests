import random
import ./model { Cell, Cells, at, fine_scale }
import ./survey { Survey }

fn outlines(stations: [Point]) -> List<List<Point>> {
  nested(stations).map(region => region.corners)
}

test "a square's center is a region of one point" {
  square = [at(0, 0), at(4, 0), at(4, 4), at(0, 4)]
  expect outlines(square) == [copy square[..], [at(2, 2)]]
  expect nested(square).map(region => (region.depth, region.area())) == [(1, 16.0), (2, 0.0)]
}

test "stations in a line give nested segments" {
  (x, y) = each((1, 0), (0, 1), (2, 3), (-2, 3))
  line = List.filled_by(5, index => at(index * x, index * y))
  expect outlines(line) == [[line[0], line[4]], [line[1], line[3]], [line[2]]]
}

test "stations that share a position each add a level" {
  triangle: List<Point> = [at(0, 0), at(4, 0), at(0, 4)]
  expect outlines(triangle + triangle) == [triangle, triangle]
  expect outlines([at(3, 3), at(3, 3)]) == [[at(3, 3)], [at(3, 3)]]
  expect outlines([]) == []
}

test "each region is the hull of the stations and crossings that are deep enough" (cells: Cells) {
  stations = model.place_all(cells, fine_scale)
  lines = cells.flat_map(from => cells.map(to => (from, to)))
  candidates = stations + model.crossings(lines)
  depths = Map.of(candidates, point => (point, Survey(stations, point).depth))
  found = outlines(stations)
  expect found.size == (depths.values().max() else 0)
  for index, corners in found {
    model.expect_outline(corners, candidates.filter(point => depths[point] > index))
  }
}

test "in a larger network, a point is in as many regions as its depth" {
  var rng = random.new(u64(each(0..10)))
  cells = List.filled_by(60, _ => Cell { x: rng.below(5) - 2, y: rng.below(5) - 2 })
  stations = model.place_all(cells, fine_scale)
  found = outlines(stations)
  for x in -25..=25 {
    for y in -25..=25 {
      point = at(x * fine_scale / 12, y * fine_scale / 12)
      expect found.count(corners => model.is_in_hull(corners, point))
        == Survey(stations, point).depth
    }
  }
}

import ./model { Cell, Cells, at }
import ./sample_places { named_by_index }

const square = [at(0, 0), at(10, 0), at(10, 10), at(0, 10)]

fn numbered(points: [Point]) -> List<Place> { named_by_index(points, index => "{index}") }

test "lifting the worst point outranks deepening many others" {
  fault_points = [at(1, 4), at(1, 5), at(1, 6), at(12, 5)]
  expect rank(square, fault_points, numbered([at(-9, 5), at(20, 5)]))[0].place.name == "1"
}

test "sites that tie keep their order" {
  sites = numbered([at(1, 2), at(1, 2), at(5, 5)])
  expect rank(square, [at(5, 5)], sites).map(site => site.place.name) == ["2", "0", "1"]
}

test "the ranking matches building each site and measuring again" (
  cells: Cells,
  first_point: Cell,
  more_points: Cells,
  site_cells: Cells,
) {
  (stations, sites) = (model.place_all(cells), numbered(model.place_all(site_cells)))
  points = model.place_all([first_point] + more_points)
  var expected = List<RankedSite>()
  for place in sites {
    depths = points.map(point => model.depth(stations + [place.point], point))
    worst_depth = depths.sorted()[0]
    expected.push(RankedSite {
      place,
      worst: Worst { depth: worst_depth, points: depths.count(depth => depth == worst_depth) },
      points_deepened: depths.sum() - points.sum(point => model.depth(stations, point)),
    })
  }

  // The sorts are stable, so the last one counts most.
  expected.sort_by(site => -site.points_deepened)
  expected.sort_by(site => site.worst.points)
  expected.sort_by(site => -site.worst.depth)
  expect rank(stations, points, sites) == expected
}

import ./model { Cell, Cells }

test "a point is safe only if it's deeper than the failures" {
  expect Outcome([3, 1, 2, 1, 4], 2)
    == Outcome { worst: Worst { depth: 1, points: 2 }, points_not_safe: 3 }
  expect Outcome([0, 1], 0) == Outcome { worst: Worst { depth: 0, points: 1 }, points_not_safe: 1 }
}

test "the worst depth counts most, then the points at it, then those that aren't safe" {
  expect Outcome([1, 1, 1], 1).key() < Outcome([0, 9, 9], 1).key()
  expect Outcome([0, 1, 1], 1).key() < Outcome([0, 0, 9], 1).key()
  expect Outcome([0, 1, 2], 1).key() < Outcome([0, 1, 1], 1).key()
  expect Outcome([0, 1, 2], 1).key() == Outcome([0, 1, 9], 1).key()
}

test "each site's outcome matches building it, even across batches" (
  cells: Cells,
  first_point: Cell,
  more_points: Cells,
  site_cells: Cells,
) {
  (stations, sites) = (model.place_all(cells), model.place_all(site_cells))
  points = model.place_all([first_point] + more_points)
  copies = each(1, batch_size - 1)
  expected = sites.map(site => {
    depths = points.map(point => model.depth(stations + [site], point)).sorted()
    Outcome {
      worst: Worst { depth: depths[0], points: copies * depths.count(depth => depth == depths[0]) },
      points_not_safe: copies * depths.count(depth => depth <= 1),
    }
  })

  repeated = points.flat_map(point => List.filled(copies, point))
  expect with_each_site(stations, repeated, sites, 1) == expected
}

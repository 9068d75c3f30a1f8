import ./model { at }

test "north is up, east is right, and the grid has round values" {
  view = Viewport.around([at(0, 0), at(728, 728)])
  expect view.pixel(at(0, 0)) == Pixel { x: 56.0, y: 784.0 }
  expect view.pixel(at(728, 728)) == Pixel { x: 784.0, y: 56.0 }
  expect view.grid_xs() == [0, 100, 200, 300, 400, 500, 600, 700]
}

test "every point is in view, with a few grid lines" (first: Point, others: List<Point>) {
  points = others + [first]
  view = Viewport.around(points)
  for point in points {
    expect 20.0 < view.pixel(point).x < width - 20.0
    expect 20.0 < view.pixel(point).y < view.height - 20.0
  }

  expect 2 <= view.grid_xs().size <= 11 and 2 <= view.grid_ys().size <= 11
}

import ./model { Cell, Cells, at }

const square = [at(0, 0), at(4, 0), at(4, 4), at(0, 4)]

fn smallest_outages(stations: [Point], point: Point) -> List<Outage> {
  outages_within(stations, point, Survey(stations, point).depth)
}

test "depth in and around a square" {
  expect Survey(square, at(2, 2)).depth == 2
  expect Survey(square, at(1, 2)).depth == 1
  expect Survey(square, at(2, 0)).depth == 1
  expect Survey(square, at(4, 4)).depth == 1
  expect Survey(square, at(5, 0)).depth == 0
}

test "stations in a line surround only what's between them on that line" {
  line = [at(0, 0), at(2, 2), at(4, 4), at(6, 6), at(8, 8)]
  expect Survey(line, at(4, 4)).depth == 3
  expect smallest_outages(line, at(3, 3)) == [[0, 1]]
  expect Survey(line, at(3, 4)).depth == 0
  expect Survey(line, at(9, 9)).depth == 0
}

test "stations at the point itself all have to fail" {
  expect smallest_outages([at(1, 1), at(1, 1)], at(1, 1)) == [[0, 1]]
  expect smallest_outages([at(1, 1), at(5, 0), at(1, 1)], at(1, 1)) == [[0, 2]]
}

test "a point outside the hull needs no outage" {
  expect smallest_outages(square, at(9, 9)) == [[]]
  expect smallest_outages([], at(9, 9)) == [[]]
}

test "one unit decides, at the largest coordinates" {
  far = plane.max_coordinate
  triangle = [at(-far, -far), at(far, far), at(-far, far)]
  expect Survey(triangle, at(far - 1, far - 1)).depth == 1
  expect Survey(triangle, at(far - 1, far - 2)).depth == 0
}

test "depth matches trying every line, at any scale" (cells: List<Cell>, cell: Cell) {
  expected = model.depth(model.place_all(cells), model.place(cell))
  for scale in [1, plane.max_coordinate / 2] {
    expect Survey(model.place_all(cells, scale), model.place(cell, scale)).depth == expected
  }
}

test "outages match trying every set of stations against the hull" (cells: Cells, cell: Cell) {
  (stations, point) = (model.place_all(cells), model.place(cell))
  expect smallest_outages(stations, point).sorted() == model.smallest_outages(stations, point)
}

test "a larger outage is listed unless it has a station to spare" {
  // The second and last stations stand in for each other, so they only count as a pair.
  stations = [at(0, 9), at(9, -1), at(-9, -9), at(9, -2)]
  expect outages_within(stations, at(0, 0), 0).is_empty()
  expect outages_within(stations, at(0, 0), 1).sorted() == [[0], [2]]
  expect outages_within(stations, at(0, 0), each(2, 4, 1000)).sorted() == [[0], [1, 3], [2]]
}

test "outages within any limit match trying every set of stations, at any scale" (
  cells: Cells,
  cell: Cell,
) {
  expected = model.outages_within(model.place_all(cells), model.place(cell), cells.size).sorted()
  for scale in [1, plane.max_coordinate / 2] {
    (stations, point) = (model.place_all(cells, scale), model.place(cell, scale))
    for limit in 0..=cells.size + 1 {
      expect outages_within(stations, point, limit).sorted()
        == expected.filter(outage => outage.size <= limit)
    }
  }
}

test "a site's effect matches the depth with that station added" (
  cells: List<Cell>,
  cell: Cell,
  site: Cell,
) {
  (stations, point) = (model.place_all(cells), model.place(cell))
  expect Survey(stations, point).depth_with(model.place(site))
    == model.depth(stations + [model.place(site)], point)
}

test "beside one station, only a site straight across or at the point helps" {
  stations = [at(1, 0)]
  survey = Survey(stations, at(0, 0))
  expect [at(-3, 0), at(0, 0), at(-3, 1), at(-3, -1), at(2, 0)].map(site => survey.depth_with(site))
    == [1, 1, 0, 0, 0]
}

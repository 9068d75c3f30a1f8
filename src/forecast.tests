import ./model { Cell, Cells, at }

test "two sites can surround a point that neither does alone" {
  (stations, points, sites) = ([at(0, 0)], [at(4, 0)], [at(5, 9), at(5, -9)])
  today = Forecast(stations, points, sites, 2)
  expect today.depths_with(each(0, 1)) == [0]
  expect today.with_site(0, 1).depths_with(1) == [1]
}

fn expect_depths_from(forecast: Forecast, network: [Cell], points: [Cell], sites: [Cell]) {
  expect forecast.depths()
    == points.map(point => model.depth(model.place_all(network), model.place(point)))

  site = forecast.built.size
  if site == sites.size { return }
  next = forecast.with_site(site, forecast.room - 1)
  expect forecast.depths_with(site) == next.depths()
  expect_depths_from(next, network + [sites[site]], points, sites)
}

test "depths match measuring again after each site, at any scale" (
  cells: List<Cell>,
  point_cells: Cells,
  site_cells: Cells,
) {
  scale = each(1, plane.max_coordinate / 2)
  stations = model.place_all(cells, scale)
  (points, sites) = (model.place_all(point_cells, scale), model.place_all(site_cells, scale))
  expect_depths_from(Forecast(stations, points, sites, sites.size), cells, point_cells, site_cells)
}

// Every set that's tried pays for each half turn that's kept. A line through a point can only part
// n sites in 2n ways, so there's no call for more, however many stations there are.
fn expect_few_half_turns(forecast: Forecast) {
  site = forecast.built.size
  if site == forecast.sites.size or forecast.room < room_to_compare { return }
  for weakness in forecast.weaknesses {
    expect weakness.half_turns.size <= 2 * (forecast.sites.size - site)
  }

  expect_few_half_turns(forecast.with_site(site, forecast.room - 1))
}

test "with room for several more sites, the work goes by the sites and not the stations" (
  cells: List<Cell>,
  point_cells: Cells,
  site_cells: Cells,
) {
  stations = model.place_all(cells)
  (points, sites) = (model.place_all(point_cells), model.place_all(site_cells))
  expect_few_half_turns(Forecast(stations, points, sites, each(room_to_compare, 9)))
}

// That test follows the constant, so it would still pass if a higher one made plans slow again.
expect room_to_compare <= 3

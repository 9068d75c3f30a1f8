import ./model { Cell, Cells, at }
import ./networks { Network, position, site_name, station_name }
import ./picture { Mark, Picture }
import ./places { Place }
import ./sample_places { hexagon, named, named_by_index }
import ./scenes { Scene }

test "regions are drawn where they are, and the safe one is outlined" {
  stations = named("S", [at(0, 0), at(728, 0), at(728, 728), at(0, 728)])
  image = draw(Study(stations, [], [], 1))
  expect image.contains("<title>Depth 1</title><polygon points='56,784 784,784 784,56 56,56'")
  expect image.contains("<title>Depth 2</title><circle cx='420' cy='420'")
  expect image.contains("<title>Safe ground</title><circle cx='420' cy='420'")
  expect draw(Study(stations, [], [], 0))
    .contains("<title>Safe ground</title><polygon points='56,784 ")
  expect not draw(Study(stations, [], [], 2)).contains("Safe ground")
}

test "a name can't add markup" {
  hostile = named("</title><script>&", [at(0, 0)])
  image = draw(Study(hostile, hostile, hostile, 1))
  expect not image.contains("<script") and image.contains("&lt;script&gt;&amp;")
}

test "every region, station, fault point and site is drawn" (
  first: Cell,
  stations: Cells,
  points: Cells,
  sites: Cells,
  failures: Size,
) {
  study = Study(
    named("S", model.place_all(stations + [first], 1000)),
    named("F", model.place_all(points + [first], 1000)),
    named("N", model.place_all(sites, 1000)),
    failures,
  )
  image = draw(study)
  expect image.count("<title>Depth ") == study.regions.size
  expect image.count("<title>S<") == stations.size + 1
  expect image.count("<title>F, ") == points.size + 1
  expect image.count("<title>N: ") == sites.size
}

test "each station is drawn where it is" (network: Network) {
  image = Picture.read(draw(network.study()))
  for index, cell in network.stations {
    image.expect_marker(station_name(index), position(cell), "Station")
  }
}

test "each fault runs through its points, which show their depth and standing" (network: Network) {
  image = Picture.read(draw(network.study()))
  for found in network.findings() {
    tip = "{found.fault}, point {found.number}: depth {found.depth}, {found.standing}"
    image.expect_marker(tip, position(found.cell), "Fault point, {found.standing}")
  }

  lines = image.map.filter(mark => mark.tag == "polyline" and mark.stroke == shapes.fault_color)
  expected = network.findings().group_by(found => found.fault).values()
  expect lines.size == expected.size
  for index, along in expected {
    image.expect_at(lines[index].points, along.map(found => position(found.cell)))
  }
}

test "each site shows its rank, and only the first is marked as best, on top" (network: Network) {
  image = Picture.read(draw(network.study()))
  for index, site in network.ranking() {
    tip = "{site.name}: rank {index + 1}, worst depth {site.worst}"
    image.expect_marker(
      tip,
      position(site.cell),
      if index == 0 { "Best new site" } else { "Other site" },
    )
    if index == 0 {
      expect image.map.last_where(mark => mark.tip.contains(": rank "))?.tip == tip
    }
  }
}

test "just the planned sites are highlighted, with their steps, over the other sites" (
  network: Network,
) {
  limit = each(1, 3)
  image = Picture.read(draw(network.study(build: limit)))
  (order, _) = network.case().plan(limit)
  sites_from_top = image.map.filter(mark => mark.tip.contains(": rank ")).reversed()
  for index, site in network.ranking() {
    tip = "{site.name}: rank {index + 1}, worst depth {site.worst}"
    if order.find(index) is some(step) {
      image.expect_marker("{tip}, step {step + 1}", position(site.cell), "Planned site")
      expect sites_from_top[step].tip == "{tip}, step {step + 1}"
    } else {
      image.expect_marker(tip, position(site.cell), "Other site")
    }
  }
}

test "a plan changes nothing on the map but the sites" (network: Network) {
  today = Picture.read(draw(network.study())).map
  planned = Picture.read(draw(network.study(build: 3))).map
  expect planned.size == today.size
  for index, mark in today {
    if not mark.tip.contains(": rank ") { expect planned[index] == mark }
  }
}

test "each region has its corners and its depth's color, and lies over the shallower ones" (
  network: Network,
) {
  found = network.study()
  image = Picture.read(draw(found))
  marks = image.map.filter(mark => mark.tip.starts_with("Depth "))
  expect marks.map(mark => mark.tip)
    == List.filled_by(found.regions.size, index => "Depth {index + 1}")
  for index, mark in marks {
    image.expect_at(mark.points, found.regions[index].corners)
    color = if mark.tag == "polyline" { mark.stroke } else { mark.fill }
    expect image.legend_for(symbol => symbol.fill == color) == ["{index + 1}"]
  }

  if found.regions.get(network.failures) is some(safe) {
    edge = image.with_tip("Safe ground")
    image.expect_at(edge.points, safe.corners)
    color = if edge.tag == "circle" { edge.fill } else { edge.stroke }
    expect image.legend_for(symbol => symbol.stroke == color) == ["Edge of safe ground"]
  } else {
    expect not image.map.any(mark => mark.tip == "Safe ground")
  }
}

test "a fault point that's outside isn't hidden by the safe one beside it" {
  stations = named("S", [at(0, 0), at(1000, 0), at(0, 1000)])
  image = Picture.read(draw(Study(stations, named("F", [at(500, -1), at(500, 1)]), [], 0)))
  expect image.map.last_where(mark => mark.tip.starts_with("F, "))?.tip
    == "F, point 1: depth 0, outside"
}

// Marks other than fault points give no warning.
fn warning_level(mark: Mark) -> Int {
  if mark.tip.ends_with("outside") { 2 } else if mark.tip.ends_with("at risk") { 1 } else { 0 }
}

test "nothing covers a fault point's warning, except one that's as grave" (network: Network) {
  found = network.study()
  rows = network.findings().map(along => Place { name: along.fault, point: position(along.cell) })

  // A distant site shrinks the network until its markers all overlap.
  distant = named("Far", [at(each(60, 1000) * 1_000_000_000, 0)])
  sites = named_by_index(network.sites.map(position), site_name) + distant
  marks = Picture.read(draw(Study(found.stations, rows, sites, found.failures))).map
  for index, mark in marks {
    for above in marks[index + 1..] {
      if warning_level(above) < warning_level(mark) { expect not above.may_cover(mark) }
    }
  }
}

test "a finely digitized fault reads red, amber, white, amber, red" {
  fault = named("Main", List.filled_by(1001, i => at(i - 100, 200)))
  image = Picture.read(draw(Study(named("S", hexagon), fault, [], 1)))
  for (point, depth, standing) in [
    (50, 0, "outside"),
    (180, 1, "at risk"),
    (400, 2, "safe"),
    (820, 1, "at risk"),
    (950, 0, "outside"),
  ] {
    marker = image.with_tip("Main, point {point}: depth {depth}, {standing}")
    expect image.seen_at(marker.points[0])?.1 == image.legend_color("Fault point, {standing}")
  }
}

// Markers belong above those of a lower layer. Lines, outlines and the ground are in layer 0.
fn layer(mark: Mark) -> Int {
  if warning_level(mark) > 0 { return 2 + warning_level(mark) }
  if mark.tip.ends_with(", safe") { return 1 }
  if mark.tip == "" or mark.tip == "Safe ground" or mark.tip.starts_with("Depth ") { 0 } else { 2 }
}

// The pixels this far to each side of a marker's center.
fn beside(marker: Mark, pixels: F64) -> List<(F64, F64)> {
  (x, y) = marker.points[0]
  [(x - pixels, y), (x + pixels, y), (x, y - pixels), (x, y + pixels)]
}

test "each fault point shows its standing's color, except under a marker that belongs above it" (
  scene: Scene,
) {
  image = Picture.read(draw(scene.study()))
  for standing in ["safe", "at risk", "outside"] {
    for marker in image.map.filter(mark => mark.tip.ends_with(", {standing}")) {
      for pixel in marker.points + beside(marker, 4.0) {
        (top, color) = image.seen_at(pixel) else panic("the marker is drawn")
        expect color == image.legend_color("Fault point, {standing}") or layer(top) > layer(marker)
      }
    }
  }
}

test "an outline or another marker parts each fault point from the ground" (scene: Scene) {
  image = Picture.read(draw(scene.study()))
  for marker in image.map.filter(mark => mark.tip.contains(", point ")) {
    for pixel in beside(marker, 5.0) {
      (top, color) = image.seen_at(pixel) else panic("the outline is drawn")
      expect color == shapes.fault_color or layer(top) > 0
    }
  }
}

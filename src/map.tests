import ./model { Cell, Cells, at }
import ./places { Place }

fn named(name: Str, points: [Point]) -> List<Place> { points.map(point => Place { name, point }) }

test "regions are drawn where they are, and the safe one is outlined" {
  stations = named("S", [at(0, 0), at(728, 0), at(728, 728), at(0, 728)])
  image = draw(Study(stations, [], [], 1))
  expect image.contains("<title>Depth 1</title><polygon points='56,784 784,784 784,56 56,56'")
  expect image.contains("<title>Depth 2</title><circle cx='420' cy='420'")
  expect image.contains("<title>Safe ground</title><circle cx='420' cy='420'")
  expect draw(Study(stations, [], [], 0))
    .contains("<title>Safe ground</title><polygon points='56,784 ")
  expect not draw(Study(stations, [], [], 2)).contains("Safe ground")
}

test "a name can't add markup" {
  hostile = named("</title><script>&", [at(0, 0)])
  image = draw(Study(hostile, hostile, hostile, 1))
  expect not image.contains("<script") and image.contains("&lt;script&gt;&amp;")
}

test "every region, station, fault point and site is drawn" (
  first: Cell,
  stations: Cells,
  points: Cells,
  sites: Cells,
  failures: Size,
) {
  study = Study(
    named("S", model.place_all(stations + [first], 1000)),
    named("F", model.place_all(points + [first], 1000)),
    named("N", model.place_all(sites, 1000)),
    failures,
  )
  image = draw(study)
  expect image.count("<title>Depth ") == study.regions.size
  expect image.count("<title>S<") == stations.size + 1
  expect image.count("<title>F, ") == points.size + 1
  expect image.count("<title>N: ") == sites.size
}

// Where names go: first in a layout alone, and then on the map, as a reader would measure them.
import ./fonts { Font }
import ./map
import ./measures { Frame }
import ./model { Cell, at }
import ./networks { Network }
import ./picture { Mark, Picture }
import ./places { Place }
import ./sample_places { hexagon, named }
import ./scenes { Scene }
import ./study { Study }

test "names at one position take different sides, and stay in the picture" {
  marker = Pixel { x: 50.0, y: 10.0 }
  var layout = Layout(100.0, 20.0, [marker])
  features = ["ab", "cd", "ef"].map(name => Feature { name, points: [marker] })
  expect layout.place_all(features, :station_or_site) == [
    PlacedName { text: "ab", at: Pixel { x: 60.0, y: 10.0 }, anchor: :start },
    PlacedName { text: "cd", at: Pixel { x: 40.0, y: 10.0 }, anchor: :end },
  ]
}

type Markers = List<(u8, u8)> where it.size <= 12

test "a name covers no marker or other name, and a lone one is always placed" (given: Markers) {
  markers = given.map(((x, y)) => Pixel { x: F64(x) / 3.0, y: F64(y) / 3.0 })
  var layout = Layout(90.0, 90.0, markers), placed = List<Pixel>()
  features = markers.map(marker => Feature { name: "ab", points: [marker] })
  for name in layout.place_all(features, each(Kind.all)) {
    to_middle = match name.anchor {
      :start => 8.0
      :middle => 0.0
      :end => -8.0
    }

    middle = Pixel { ..name.at, x: name.at.x + to_middle }
    expect 8.0 <= middle.x <= 82.0 and 7.0 <= middle.y <= 83.0

    // A name is 16 by 14 and a marker's room is 18 by 18. They may share less than a pixel.
    expect markers.all(at => (at.x - middle.x).abs() > 16.0 or (at.y - middle.y).abs() > 15.0)
    expect placed.all(at => (at.x - middle.x).abs() > 15.0 or (at.y - middle.y).abs() > 13.0)
    placed.push(middle)
  }

  if markers.size == 1 { expect placed.size == 1 }
}

fn picture_of(stations: [Place], fault_rows: [Place]) -> Picture {
  Picture.read(map.draw(Study(named("S", hexagon) + stations, fault_rows, [], 1)))
}

fn shows(image: Picture, name: Str) -> Bool { image.names().any(mark => mark.words == name) }

test "each name is beside its own marker" {
  (northwest, northeast) = (Cell { x: -2, y: 2 }, Cell { x: 2, y: 2 })
  (southeast, middle) = (Cell { x: 2, y: -2 }, Cell { x: 0, y: 0 })
  network = Network {
    stations: [northwest, northeast],
    fault_points: [middle],
    sites: [Cell { x: 2, y: 0 }, southeast],
    failures: 0,
  }

  image = Picture.read(map.draw(network.study()))
  for (name, tip) in [
    ("S0", "S0"),
    ("S1", "S1"),
    ("Ridge", "Ridge, point 1: depth 0, outside"),
    ("1. N1", "N1: rank 1, worst depth 1"),
    ("2. N0", "N0: rank 2, worst depth 0"),
  ] {
    (x, y) = image.with_tip(tip).points[0]
    nearby = image.map.filter(mark => {
      mark.tag == "text"
        and (mark.points[0].0 - x).abs() < 40.0
        and (mark.points[0].1 - y).abs() < 40.0
    })

    expect nearby.map(mark => mark.words) == [name]
  }
}

test "faults that start at one junction each have their name by their own line" {
  west = named("West", [at(400, 200), at(250, 200), at(-100, 200)])
  image = picture_of([], west + named("East", [at(400, 200), at(550, 200)]))
  for (own, other) in [("West", "East"), ("East", "West")] {
    name = image.names().first_where(mark => mark.words == own) else panic("there's room")
    frame = Font.wide.frame(name)
    expect frame.distance_to_line(image.line_of(own).points)
      < frame.distance_to_line(image.line_of(other).points)
  }
}

test "a station's name is left off if all the room for it is nearer to a neighbor" {
  little_hill = named("Little Hill", [at(400, 200)])
  others = named("S", [at(430, 200), at(370, 200), at(400, 170), at(385, 220)])
  expect not shows(picture_of(little_hill + others, []), "Little Hill")
  expect shows(picture_of(little_hill + others[1..], []), "Little Hill")
}

test "a fault's name is nearer to its own line than to any other, and covers none" (scene: Scene) {
  study = scene.study()
  image = Picture.read(map.draw(study))
  lines = Map.of(study.faults, fault => (fault.name, image.line_of(fault.name)))
  for name in image.names() {
    own_line = lines.get(name.words) else continue
    for frame in Font.all.map(font => font.frame(name)) {
      own = frame.distance_to_line(own_line.points)
      for fault, line in lines {
        if fault == name.words { continue }
        expect frame.distance_to_line(line.points) > max(own, line.stroke_width / 2.0)
      }
    }
  }
}

// Each station's and site's marker, by the name that the map gives it.
fn markers_by_name(study: Study, image: Picture) -> Map<Text, Mark> {
  var markers = Map.of(study.stations, station => (station.name, image.with_tip(station.name)))
  for mark in image.map {
    (site, some(details)) = mark.tip.cut_text(": rank ") else continue
    markers["{details.cut(',').0}. {site}"] = mark
  }

  markers
}

test "a station's or site's name is no nearer to another, to within a pixel" (scene: Scene) {
  study = scene.study()
  image = Picture.read(map.draw(study))
  markers = markers_by_name(study, image)
  for name in image.names() {
    if study.faults.any(fault => fault.name == name.words) { continue }
    own_marker = markers.get(name.words) else panic("a name is of something on the map")
    for frame in Font.all.map(font => font.frame(name)) {
      own = frame.distance_to(own_marker.center())
      for _, marker in markers { expect own <= frame.distance_to(marker.center()) + 1.0 }
    }
  }
}

test "a fault that starts among stations is named further along" {
  crowd = named("S", [at(385, 185), at(415, 185), at(415, 215), at(385, 215)])
  long = named("Long", [at(400, 200), at(700, 200), at(900, 200)])
  expect shows(picture_of(crowd, long), "Long")
}

// The map may ask for up to 2 pixels a letter more than a wide font needs.
fn ample_width(name: Str) -> F64 { Font.wide.width(name) + 2.0 * F64(name.size) }

// These are the test's own, and must stay apart from the program's `sides` and `beside`.
const all_sides = [(-1, -1), (0, -1), (1, -1), (-1, 0), (1, 0), (-1, 1), (0, 1), (1, 1)]

fn frame_beside(point: (F64, F64), side: (Int, Int), width: F64) -> Frame {
  center = (point.0 + F64(side.0) * (10.0 + width / 2.0), point.1 + F64(side.1) * 17.0)
  Frame.around(center, width, 14.0)
}

test "a fault is named if there's a place for it beside any of its points" (scene: Scene) {
  study = scene.study()
  image = Picture.read(map.draw(study))
  lines = Map.of(study.faults, fault => (fault.name, image.line_of(fault.name).points))
  centers =
    markers_by_name(study, image).map((_, marker) => marker.center()) + lines.values().join([])
  taken = centers.map(center => Frame.around(center, 18.1, 18.1))
    + image.names().map(name => fonts.frame_of_width(name, ample_width(name.words)))
  for fault, own_line in lines {
    other_lines = lines.filter((name, _) => name != fault).values()
    has_place = own_line.any(point => all_sides.any(side => {
      room = frame_beside(point, side, ample_width(fault))
      if not image.has_inside(room) or taken.any(frame => frame.overlaps(room)) { return false }

      // The place has to do in a narrow font too, which may keep the name further from its line.
      own = frame_beside(point, side, Font.wide.width(fault) / 2.0).distance_to_line(own_line)
      other_lines.all(line => room.distance_to_line(line) > max(own + 1.0, 2.0))
    }))

    expect shows(image, fault) or not has_place
  }
}

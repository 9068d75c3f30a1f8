// Where the names are on the map, as a reader would measure them.
import ./fonts { Font }
import ./map
import ./measures { Frame }
import ./model { at }
import ./picture { Mark, Picture }
import ./places { Place }
import ./sample_places { hexagon, named }
import ./scenes { Scene }
import ./study { Study }

fn picture_of(stations: [Place], fault_rows: [Place]) -> Picture {
  Picture.read(map.draw(Study(named("S", hexagon) + stations, fault_rows, [], 1)))
}

fn shows(image: Picture, name: Str) -> Bool { image.names().any(mark => mark.words == name) }

test "faults that start at one junction each have their name by their own line" {
  west = named("West", [at(400, 200), at(250, 200), at(-100, 200)])
  image = picture_of([], west + named("East", [at(400, 200), at(550, 200)]))
  for (own, other) in [("West", "East"), ("East", "West")] {
    name = image.names().first_where(mark => mark.words == own) else panic("there's room")
    frame = Font.wide.frame(name)
    expect frame.distance_to_line(image.line_of(own).points)
      < frame.distance_to_line(image.line_of(other).points)
  }
}

test "a station's name is left off if all the room for it is nearer to a neighbor" {
  little_hill = named("Little Hill", [at(400, 200)])
  others = named("S", [at(430, 200), at(370, 200), at(400, 170), at(385, 220)])
  expect not shows(picture_of(little_hill + others, []), "Little Hill")
  expect shows(picture_of(little_hill + others[1..], []), "Little Hill")
}

test "a fault's name is nearer to its own line than to any other, and covers none" (scene: Scene) {
  study = scene.study()
  image = Picture.read(map.draw(study))
  lines = Map.of(study.faults, fault => (fault.name, image.line_of(fault.name)))
  for name in image.names() {
    own_line = lines.get(name.words) else continue
    for frame in Font.all.map(font => font.frame(name)) {
      own = frame.distance_to_line(own_line.points)
      for fault, line in lines {
        if fault == name.words { continue }
        expect frame.distance_to_line(line.points) > max(own, line.stroke_width / 2.0)
      }
    }
  }
}

// Each station's and site's marker, by the name that the map gives it.
fn markers_by_name(study: Study, image: Picture) -> Map<Text, Mark> {
  var markers = Map.of(study.stations, station => (station.name, image.with_tip(station.name)))
  for mark in image.map {
    (site, some(details)) = mark.tip.cut_text(": rank ") else continue
    markers["{details.cut(',').0}. {site}"] = mark
  }

  markers
}

test "a station's or site's name is no nearer to another, to within a pixel" (scene: Scene) {
  study = scene.study()
  image = Picture.read(map.draw(study))
  markers = markers_by_name(study, image)
  for name in image.names() {
    if study.faults.any(fault => fault.name == name.words) { continue }
    own_marker = markers.get(name.words) else panic("a name is of something on the map")
    for frame in Font.all.map(font => font.frame(name)) {
      own = frame.distance_to(own_marker.center())
      for _, marker in markers { expect own <= frame.distance_to(marker.center()) + 1.0 }
    }
  }
}

test "a fault that starts among stations is named further along" {
  crowd = named("S", [at(385, 185), at(415, 185), at(415, 215), at(385, 215)])
  long = named("Long", [at(400, 200), at(700, 200), at(900, 200)])
  expect shows(picture_of(crowd, long), "Long")
}

// The map may ask for up to 2 pixels a letter more than a wide font needs.
fn ample_width(name: Str) -> F64 { Font.wide.width(name) + 2.0 * F64(name.size) }

const sides = [(-1, -1), (0, -1), (1, -1), (-1, 0), (1, 0), (-1, 1), (0, 1), (1, 1)]

fn beside(point: (F64, F64), side: (Int, Int), width: F64) -> Frame {
  center = (point.0 + F64(side.0) * (10.0 + width / 2.0), point.1 + F64(side.1) * 17.0)
  Frame.around(center, width, 14.0)
}

test "a fault is named if there's a place for it beside any of its points" (scene: Scene) {
  study = scene.study()
  image = Picture.read(map.draw(study))
  lines = Map.of(study.faults, fault => (fault.name, image.line_of(fault.name).points))
  centers =
    markers_by_name(study, image).map((_, marker) => marker.center()) + lines.values().join([])
  taken = centers.map(center => Frame.around(center, 18.1, 18.1))
    + image.names().map(name => fonts.frame_of_width(name, ample_width(name.words)))
  for fault, own_line in lines {
    other_lines = lines.filter((name, _) => name != fault).values()
    has_place = own_line.any(point => sides.any(side => {
      room = beside(point, side, ample_width(fault))
      if not image.has_inside(room) or taken.any(frame => frame.overlaps(room)) { return false }

      // The place has to do in a narrow font too, which may keep the name further from its line.
      own = beside(point, side, Font.wide.width(fault) / 2.0).distance_to_line(own_line)
      other_lines.all(line => room.distance_to_line(line) > max(own + 1.0, 2.0))
    }))

    expect shows(image, fault) or not has_place
  }
}

// Where the names are on the map, as a reader would measure them.
import ./map
import ./model { at }
import ./picture { Picture }
import ./places { Place }
import ./plane { Point }
import ./study { Study }

const hexagon = [at(0, 0), at(400, -100), at(800, 0), at(800, 400), at(400, 500), at(0, 400)]

fn named(name: Str, points: [Point]) -> List<Place> { points.map(point => Place { name, point }) }

fn picture_of(stations: [Place], fault_rows: [Place]) -> Picture {
  Picture.read(map.draw(Study(named("S", hexagon) + stations, fault_rows, [], 1)))
}

test "faults that start at one junction each have their name by their own line" {
  west = named("West", [at(400, 200), at(250, 200), at(-100, 200)])
  image = picture_of([], west + named("East", [at(400, 200), at(550, 200)]))
  for (own, other) in [("West", "East"), ("East", "West")] {
    name = image.names().first_where(mark => mark.words == own) else panic("there's room")
    frame = name.frame(:wide)
    expect frame.distance_to_line(image.line_of(own)) < frame.distance_to_line(image.line_of(other))
  }
}

test "a station's name doesn't run past a neighbor that's nearer to it" {
  // Others take the room straight to each side of Little Hill.
  others = named("S", [at(430, 200), at(370, 200), at(400, 170), at(385, 220)])
  image = picture_of(named("Little Hill", [at(400, 200)]) + others, [])
  for name in image.names().filter(mark => mark.words == "Little Hill") {
    frame = name.frame(:wide)
    own = frame.distance_to_marker(image.with_tip("Little Hill"))
    for other in image.map.filter(mark => mark.tip == "S") {
      expect own <= frame.distance_to_marker(other) + 1.0
    }
  }
}

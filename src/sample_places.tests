// Places for the tests that make a study without any files.
import ./model { at }
import ./places { Place }
import ./plane { Point }

pub const hexagon = [at(0, 0), at(400, -100), at(800, 0), at(800, 400), at(400, 500), at(0, 400)]

pub fn named(name: Str, points: [Point]) -> List<Place> {
  points.map(point => Place { name, point })
}

pub fn named_by_index(points: [Point], name: fn(Int) -> Text) -> List<Place> {
  List.filled_by(points.size, index => Place { name: name(index), point: points[index] })
}

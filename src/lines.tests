import ./measures { Frame }

const box = Patch { center: Pixel { x: 20.0, y: 20.0 }, half_width: 8.0, half_height: 3.0 }
const box_frame = Frame { left: 12.0, right: 28.0, top: 17.0, bottom: 23.0 }

fn pixels(points: [(F64, F64)]) -> List<Pixel> { points.map(((x, y)) => Pixel { x, y }) }

fn distance_to_box(points: [(F64, F64)]) -> F64 {
  Lines([pixels(points)[..]]).distance_to(box, 99.0)
}

test "a line is nearest at an end, beside a corner or where it crosses" {
  expect distance_to_box([(31.0, 27.0)]) == 5.0
  expect distance_to_box([(20.0, 0.0), (20.0, 10.0)]) == 7.0
  expect distance_to_box([(23.0, 33.0), (39.0, 21.0)]) == 5.0
  expect distance_to_box([(20.0, 0.0), (21.0, 40.0)]) == 0.0
  expect distance_to_box([(500.0, 0.0)]) == 99.0
}

type Quarters = Int where 0 <= it <= 160  // In quarters of a pixel.
type Positions = List<(Quarters, Quarters)> where 1 <= it.size <= 6
type Several = List<Positions> where it.size <= 6

test "the searches agree with measuring to every segment" (given: Several) {
  points = given.map(positions => positions.map(((x, y)) => (F64(x) / 4.0, F64(y) / 4.0)))
  distances = points.map(line => box_frame.distance_to_line(line))
  all_pixels = points.map(pixels)
  lines = Lines(all_pixels.map(line => line[..]))
  for line, expected in distances {
    expect expected - 0.01 <= distance_to_box(points[line]) <= expected + precision + 0.01
    to_others = (distances[..line] + distances[line + 1..]).min()
    expect not lines.has_other_within(line, box, (to_others else 99.0) - 0.01)
    if to_others is some(least) { expect lines.has_other_within(line, box, least + 0.01) }
  }
}

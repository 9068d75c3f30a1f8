// The eight points of the compass, counterclockwise from east.
fn compass(index: Int, length: Int) -> Offset {
  (x, y) = [(1, 0), (1, 1), (0, 1), (-1, 1), (-1, 0), (-1, -1), (0, -1), (1, -1)][index % 8]
  Offset { x: x * length, y: y * length }
}

test "offsets are ordered by angle, whatever their length" {
  (first, second) = (each(0..8), each(0..8))
  length = each(1, 2 * max_coordinate)
  expect compass(first, 3).is_before(compass(second, length)) == (first < second)
}

test "a half turn leaves out its start, and takes in its end and its pivot" {
  (start, eighths) = (each(0..8), each(0..8))
  expect compass(start, 1).half_turn_has(compass(start + eighths, 5)) == (1 <= eighths <= 4)
  expect compass(start, 1).half_turn_has(Offset { x: 0, y: 0 })
}

test "the slightest turn between the longest offsets is seen" {
  far = 2 * max_coordinate
  expect Offset { x: far, y: far - 1 }.cross(Offset { x: far - 1, y: far - 2 }) == -1
}

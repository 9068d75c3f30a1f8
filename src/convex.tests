import ./half_planes { left_of }
import ./model { Cell, at, fine_scale }

test "a box shrinks to a triangle, a segment, a point and nothing" {
  far = each(4, plane.max_coordinate)
  var shape = Convex.box(at(-far, -far), at(far, far))
  shape.cut(left_of(at(-far, -far), at(far, far)))
  expect shape.corners() == [at(-far, -far), at(far, far), at(-far, far)]
  shape.cut(left_of(at(far, far), at(-far, -far)))
  expect shape.corners() == [at(-far, -far), at(far, far)]
  shape.cut(left_of(at(far, -far), at(-far, far)))
  shape.cut(left_of(at(-far, far), at(far, -far)))
  expect shape.corners() == [at(0, 0)]

  // This line misses the point by far less than one unit.
  shape.cut(left_of(at(far, far - 1), at(1 - far, 2 - far)))
  expect shape.corners() == [at(0, 0)]
  shape.cut(left_of(at(1 - far, 2 - far), at(far, far - 1)))
  expect shape.is_empty()
}

test "corners are rounded to the nearest point" {
  var shape = Convex.box(at(0, 0), at(10, 10))
  shape.cut(left_of(at(3, 2), at(0, 0)))
  expect shape.corners() == [at(0, 0), at(10, 0), at(10, 7)]
}

test "cuts leave the hull of the crossings that every cut keeps" (cuts: List<(Cell, Cell)>) {
  frame = [Cell { x: -2, y: -2 }, Cell { x: 2, y: -2 }, Cell { x: 2, y: 2 }, Cell { x: -2, y: 2 }]
  var lines = List.filled_by(4, index => (frame[index], frame[(index + 1) % 4]))
  var shape = Convex.box(fine(frame[0]), fine(frame[2]))
  for (from, to) in cuts {
    if from == to or shape.is_empty() { continue }
    lines.push((from, to))
    shape.cut(left_of(fine(from), fine(to)))
    kept = model.crossings(lines).filter(point => {
      lines.all(((a, b)) => model.turn(fine(a), fine(b), point) >= 0)
    })

    model.expect_outline(shape.corners(), kept)
  }
}

fn fine(cell: Cell) -> Point { model.place(cell, fine_scale) }

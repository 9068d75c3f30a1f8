import ./model { at }
import ./places { Place }
import ./plane { Point }

const square = [at(0, 0), at(20, 0), at(20, 20), at(0, 20)]

fn assessed(stations: [Point], along: [Point], failures: Size) -> List<FaultPoint> {
  faults.assess(stations, along.map(point => Place { name: "Main", point }), failures)[0].points
}

fn spans(points: [FaultPoint]) -> List<(Int, Int)> {
  gather(points).map(stretch => (Int(stretch.first), Int(stretch.last)))
}

test "neighbors that are alike join, but the last point never joins the first" {
  along = [at(-6, 10), at(-3, 10), at(2, 10), at(5, 10), at(10, 10), at(23, 10)]
  expect spans(assessed(square, along, 1)) == [(0, 1), (2, 3), (4, 4), (5, 5)]
}

test "neighbors of one depth stay apart if their outages differ, even on a safe fault" {
  points = assessed(square, [at(2, 10), at(10, 2)], each(0, 1))
  expect points.map(along => along.depth) == [1, 1]
  expect spans(points) == [(0, 0), (1, 1)]
}

test "neighbors stay apart if only a larger outage differs" {
  line = List.filled_by(4, index => at(2 * index, 0))
  along = [at(0, 0), at(1, 0)]
  expect spans(assessed(line, along, 2)) == [(0, 1)]
  expect spans(assessed(line, along, 3)) == [(0, 0), (1, 1)]
}

test "safe neighbors that list no outages join by their depth alone" {
  line = List.filled_by(7, index => at(2 * index, 0))
  along = [at(1, 0), at(3, 0), at(9, 0), at(6, 0)]
  expect spans(assessed(line, along, 0)) == [(0, 0), (1, 2), (3, 3)]
}

test "neighbors join even if they see the same outages in another order of angles" {
  triangle = [at(0, 0), at(20, 10), at(0, 20)]
  expect spans(assessed(triangle, [at(5, 9), at(5, 11)], 1)) == [(0, 1)]
}

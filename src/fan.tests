import ./model { Cell, at }

test "spokes go counterclockwise from east, and leave out stations at the center" {
  stations = [at(1, 0), at(1, 1), at(0, 1), at(3, 1), at(1, 1), at(1, 4)]
  fan = Fan(stations, at(1, 1))
  expect fan.spokes.map(spoke => (spoke.x, spoke.y)) == [(2, 0), (0, 3), (-1, 0), (0, -1)]
  expect fan.count_at_center() == 2
}

test "a half turn's count matches a look at each station" (
  cells: List<Cell>,
  from: Cell,
  toward: Cell,
) {
  if from == toward { return }
  stations = model.place_all(cells)
  center = model.place(from)
  start = center.to(model.place(toward))
  expect Fan(stations, center).count_half_turn(start)
    == stations.count(station => start.half_turn_has(center.to(station)))
}

test "a half turn's first spoke is past its start, and may be past east or straight behind" {
  (east, north, south) = (Offset { x: 1, y: 0 }, Offset { x: 0, y: 1 }, Offset { x: 0, y: -1 })
  stations = [at(0, 0), at(0, 1), at(1, 0)]
  fan = Fan(stations, at(0, 0))
  expect fan.first_in_half_turn(east) == north
  expect fan.first_in_half_turn(south) == east
  expect fan.first_in_half_turn(east.opposite()) == east
  expect fan.first_in_half_turn(north) is none
  expect Fan(stations[..1], at(0, 0)).first_in_half_turn(east) is none
}

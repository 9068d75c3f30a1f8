import ./model { Cell, Cells, at }

const line = List.filled_by(7, index => at(index, 0))

fn row(name: Str, x: Int) -> Place { Place { name, point: at(x, 0) } }

test "rows with one name are one fault, as deep as its shallowest point" {
  found = assess(line, [row("b", 3), row("a", 9), row("b", 1)], 1)
  expect found.map(fault => "{fault.name} {fault.depth}") == ["b 2", "a 0"]
  expect found[0].points.map(along => along.depth) == [4, 2]
}

test "outages are listed at the shallowest points, and wherever the failures are enough" {
  rows = [row("a", 1), row("a", 2), row("a", 3), row("a", 5)]
  expect assess(line, rows, 0)[0].points.map(along => along.outages) == [[[0, 1]], [], [], [[5, 6]]]
  expect assess(line, rows, 3)[0].points.map(along => along.outages)
    == [[[0, 1]], [[0, 1, 2]], [], [[5, 6]]]
}

test "a point at risk lists larger outages too, once the failures are enough for them" {
  expect assess(line, [row("a", 1)], 5)[0].points[0].outages == [[0, 1]]
  expect assess(line, [row("a", 1)], 6)[0].points[0].outages == [[0, 1], [1, 2, 3, 4, 5, 6]]
}

test "a point is safe only if it's deeper than the number of failures" {
  expect [0, 1, 2, 3].map(depth => standing(depth, 2)) == [:outside, :at_risk, :at_risk, :safe]
  expect [0, 1].map(depth => standing(depth, 0)) == [:outside, :safe]
}

type Name = a | b | c
type Rows = List<(Name, Cell)> where it.size <= 6

test "faults match a plain model, in the order of their first rows" (
  cells: Cells,
  named_cells: Rows,
) {
  failures = each(0, 2, 10)
  stations = model.place_all(cells)
  rows = named_cells.map(((name, cell)) => Place { name: name.name, point: model.place(cell) })
  var names = List<Text>(), expected = List<Fault>()
  for place in rows { _ = names.push_unique(place.name) }
  for name in names {
    along = rows.filter(place => place.name == name).map(place => place.point)
    least = along.map(point => model.depth(stations, point)).sorted()[0]
    points = along.map(point => {
      FaultPoint {
        point,
        depth: model.depth(stations, point),
        outages: model.listed_outages(stations, point, least, failures),
      }
    })

    expected.push(Fault { name, depth: least, points })
  }

  expect assess(stations, rows, failures) == expected
}

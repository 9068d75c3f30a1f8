import ./model { at }

const line = List.filled_by(7, index => at(index, 0))

fn row(name: Str, x: Int) -> Place { Place { name, point: at(x, 0) } }

test "rows with one name are one fault, as deep as its shallowest point" {
  found = assess(line, [row("b", 3), row("a", 9), row("b", 1)], 1)
  expect found.map(fault => "{fault.name} {fault.depth}") == ["b 2", "a 0"]
  expect found[0].points.map(along => along.depth) == [4, 2]
}

test "outages are listed at the shallowest points, and wherever the failures are enough" {
  rows = [row("a", 1), row("a", 2), row("a", 3), row("a", 5)]
  expect assess(line, rows, 0)[0].points.map(along => along.outages) == [[[0, 1]], [], [], [[5, 6]]]
  expect assess(line, rows, 3)[0].points.map(along => along.outages)
    == [[[0, 1]], [[0, 1, 2]], [], [[5, 6]]]
}

test "a point is safe only if it's deeper than the number of failures" {
  expect [0, 1, 2, 3].map(depth => standing(depth, 2)) == [:outside, :at_risk, :at_risk, :safe]
  expect [0, 1].map(depth => standing(depth, 0)) == [:outside, :safe]
}

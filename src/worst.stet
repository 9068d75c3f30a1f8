// The worst depth among some fault points, and how many of them are at it.
pub data Worst { depth: Size, points: Size }

pub fn Worst.new(depths: [Size]) -> Worst {
  depth = depths.min() else panic("there's at least one fault point")
  Worst { depth, points: depths.count(other => other == depth) }
}

// The worst of two groups of fault points together.
pub fn Worst.joined(self, other: Worst) -> Worst {
  if @depth == other.depth { return Worst { ..self, points: @points + other.points } }
  if @depth < other.depth { self } else { other }
}

expect Worst([3, 1, 2, 1, 4]) == Worst { depth: 1, points: 2 }

test "joining two groups is the same as counting them together" {
  first: List<Size> = [1, each(0..3)]
  second: List<Size> = [each(0..3), each(0..3)]
  expect Worst(first).joined(Worst(second)) == Worst(first + second)
}

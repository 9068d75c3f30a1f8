part of terms

// If every station on one side has failed, any average of the rest is off that side.
pub proof fn empty_side_exposes(side: Side, stations: [Point], failed: [Size], point: Point) {
  require every i, station in stations {
    height(side, point, station) < 0 or any lost in failed { lost == i }
  }

  claim is_exposed(stations, failed, point)
  prove every mix: Mix {
    if is_average(mix, stations, failed, point) { false }
  } by {
    average_is_off_side(side, mix, stations, point, stations.size)
  }
}

proof fn average_is_off_side(side: Side, mix: Mix, stations: [Point], point: Point, count: Int) {
  require 0 <= count <= stations.size
  require every i in 0..count {
    weight(mix, i) == 0 or (weight(mix, i) > 0 and height(side, point, stations[i]) < 0)
  }

  claim side.x * range_list(0, count).sum(i => weight(mix, i) * (stations[i].x - point.x))
      + side.y * range_list(0, count).sum(i => weight(mix, i) * (stations[i].y - point.y))
    <= if any i in 0..count { weight(mix, i) > 0 } { -1 } else { 0 }

  if count > 0 {
    average_is_off_side(side, mix, stations, point, count - 1)
    last = weight(mix, count - 1)
    prove last * height(side, point, stations[count - 1]) <= -last
  }
}

// A check on the definition itself: a point between two working stations isn't exposed.
pub proof fn midpoint_is_not_exposed(a: Point, b: Point, middle: Point) {
  require a.x + b.x == 2 * middle.x, a.y + b.y == 2 * middle.y
  claim not is_exposed([a, b], [], middle)

  prove is_average(Mix { weights: [1, 1] }, [a, b], [], middle)
}

part of outcomes

pub proof fn depths_give_figures(
  stations: [Point],
  points: [Point],
  depths: [Size],
  failures: Int,
  outcome: Outcome,
) {
  require terms.are_depths(stations, points, depths), sums_up(depths, failures, outcome)
  claim outcome.figures() == terms.figures(stations, points, failures)
}

proof fn halves_join(
  stations: [Point],
  points: [Point],
  half: Int,
  failures: Int,
  first: Outcome,
  second: Outcome,
  both: Outcome,
) {
  require 0 < half < points.size
  require first.figures() == terms.figures(stations, points[..half], failures)
  require second.figures() == terms.figures(stations, points[half..], failures)
  require both == first.joined(second)
  claim both.figures() == terms.figures(stations, points, failures)

  unfold terms.figures(stations, points[half..], failures)
  prove points == points[..half] + points[half..]
}

import ./model { at }
import ./plan_model { Case }
import ./worst { Worst }

const square = [at(0, 0), at(10, 0), at(10, 10), at(0, 10)]

// Passes on the program's planner for a case. It borrows its points, so it can't be returned.
pub fn with_planner(case: Case, action: fn(Planner)) {
  (stations, sites) = (model.place_all(case.stations), model.place_all(case.sites))
  fault_points = model.place_all(case.fault_points)
  action(Planner { stations, fault_points, sites, failures: case.failures })
}

test "the best pair needn't have the best single site, so adding one at a time can miss it" {
  (shelf, sites) = ([at(14, 1), at(14, 5), at(14, 9)], [at(16, 5), at(15, 20), at(15, -10)])
  planner = Planner { stations: square, fault_points: shelf, sites, failures: 1 }
  expect planner.best_set(1).sites == [0]
  expect planner.best_set(2).sites == [1, 2]
  expect planner.extended(planner.best_set(1), 2).sites == [0, 1]
}

fn expect_choice(case: Case, found: Choice, expected: [Size]) {
  Outcome { worst, points_not_safe } = found.outcome
  expect found.sites == expected
  expect (worst.depth, worst.points, points_not_safe) == case.figures(expected)
}

test "the best set, and the sites added to it, match a plain planner's" (case: Case) {
  with_planner(case, planner => {
    for limit in 0..=case.sites.size + 1 {
      best = planner.best_set(limit)
      expect_choice(case, best, case.best_set(limit))
      expect_choice(case, planner.extended(best, limit + 2), case.extended(best.sites, limit + 2))
    }
  })
}

test "a point is left out of the search only if it's safe and can't become the worst" {
  // The first point has depth 0, and each site deepens it. The others have depths 2, 3 and 4.
  fault_points = [at(20, 5), at(0, 0), at(0, 10), at(-5, 5)]
  stations = [1, 1, 2, 2, 2, 3, 3, 3, 3].map(i => fault_points[i])
  sites = [at(20, 5), at(20, 5)]
  for (failures, deciding, points_not_safe) in [(0, 2, 0), (3, 3, 3), (4, 4, 4)] {
    planner = Planner { stations, fault_points, sites, failures }
    expect planner.deciding_points(2) == fault_points[..deciding]
    expect planner.best_set(2).outcome
      == Outcome { worst: Worst { depth: 2, points: 2 }, points_not_safe }
  }
}

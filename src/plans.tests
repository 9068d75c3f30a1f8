import ./choices { with_planner }
import ./model { at }
import ./plan_model { Case }

test "a million sets are tried, and no more" {
  for (site_count, size) in [(1_000_000, 1), (1413, 2), (181, 3), (70, 4), (42, 5)] {
    expect largest_within(site_count, max_sets) == size
    expect largest_within(site_count + 1, max_sets) == size - 1
  }

  expect largest_within(19, max_sets) == 19
  expect largest_within(20, max_sets) == 13
}

// With six sites, these reach the sets of 0, 1, 2, 3 and all 6.
const budgets = [0, 6, 21, 41, 63]

test "a plan matches a plain planner's, within the budget or past it" (case: Case) {
  budget = each(budgets)
  with_planner(case, planner => {
    for limit in 1..=case.sites.size + 1 {
      plan = Plan(planner, [], limit, budget)
      order = plan.steps.map(step => step.site)
      expect (order, plan.is_best) == case.plan(limit, budget)
      for index, step in plan.steps {
        expect (step.outcome.worst.depth, step.outcome.worst.points, step.outcome.points_not_safe)
          == case.figures(order[..index + 1])
      }
    }
  })
}

test "raising the limit never gives a worse plan" (case: Case) {
  budget = each(budgets)
  with_planner(case, planner => {
    costs = List.filled_by(case.sites.size + 1, extra => {
      case.cost(Plan(planner, [], 1 + extra, budget).steps.map(step => step.site))
    })

    expect costs.reversed().is_sorted()
  })
}

test "past the budget, a plan stops when no one site helps, though two would" {
  (stations, fault_points, sites) = ([at(0, 0)], [at(4, 0)], [at(5, 9), at(5, -9)])
  planner = Planner { stations, fault_points, sites, failures: 0 }
  expect Plan(planner, [], 2, budget: 2) == Plan { limit: 2, is_best: false, steps: [], faults: [] }
  expect Plan(planner, [], Int.max_value(), budget: 3).steps.map(step => step.site) == [0, 1]
}

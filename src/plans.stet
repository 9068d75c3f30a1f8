// A plan for several new stations: which sites, in what order, and what they'd do for each fault.
import parallel
import ./choices { Planner, Step }
import ./faults { Fault }
import ./plane { Point }
import ./survey { Survey }
import ./terms

// If there are no more sets of sites than this, the plan is exactly the best.
pub const max_sets = 1_000_000

// The most sites that a plan may have.
pub type Limit = Int where it >= 1

pub data Plan {
  limit: Limit,
  is_best: Bool,
  steps: List<Step>,
  faults: List<PlannedFault>,  // In the same order as today's.
}

// A fault once the whole plan is built.
pub data PlannedFault { depth: Size, points_outside: Size, points_at_risk: Size }

pub spec fn sites_of(steps: [Step]) -> [Size] { steps.map(step => step.site) }

// Whether the plan keeps to its limit, has each site once, and is right in all that it says.
pub spec fn is_true(planner: Planner, today: [Fault], plan: Plan) -> Bool {
  sites = sites_of(plan.steps)
  planner.is_set(sites)
    and sites.size <= plan.limit
    and have_true_figures(planner, plan.steps)
    and (not plan.is_best or planner.is_unbeaten(sites, plan.limit))
    and plan.faults.size == today.size
    and every i, fault in today {
      describes(
        planner.stations + planner.positions(sites),
        fault,
        planner.failures,
        plan.faults[i],
      )
    }
}

spec fn have_true_figures(planner: Planner, steps: [Step]) -> Bool {
  every i, step in steps {
    step.outcome.figures() == planner.figures(sites_of(steps[..i + 1]))
  }
}

spec fn describes(network: [Point], fault: Fault, failures: Int, planned: PlannedFault) -> Bool {
  points = fault.points.map(along => along.point)
  terms.is_worst_depth(network, points, planned.depth)
    and planned.points_outside == points.count(point => terms.depth(network, point) == 0)
    and planned.points_at_risk == points.count(point => 0 < terms.depth(network, point) <= failures)
}

pub proof fn higher_limit_is_no_worse(
  planner: Planner,
  today: [Fault],
  fewer: Limit,
  more: Limit,
  budget: Size,
) {
  require fewer <= more
  claim if Plan(planner, today, fewer, budget) returns smaller
      and Plan(planner, today, more, budget) returns larger {
    not planner.beats(sites_of(smaller.steps), sites_of(larger.steps))
  }

  within = largest_within(planner.sites.size, budget)
  choices.growing_helps(planner, planner.best_set(min(more, within)).sites, 0, more)
  choices.growing_helps(planner, planner.best_set(min(fewer, within)).sites, fewer, more)
}

// Plans at most `limit` sites, by trying up to `budget` sets and then adding one site at a time.
pub fn Plan.new(planner: Planner, today: [Fault], limit: Limit, budget: Size = max_sets) -> Plan {
  claim result.limit == limit and is_true(planner, today, result)

  // This is what lets the plans for two limits be compared.
  claim planner.ties(
    sites_of(result.steps),
    planner.grown(
      planner.best_set(min(limit, largest_within(planner.sites.size, budget))).sites,
      limit,
    ),
  )

  tried = min(limit, largest_within(planner.sites.size, budget))
  best = planner.best_set(tried)
  chosen = planner.extended(best, limit)
  steps = building_order(planner, chosen.sites)
  proof choices.growing_helps(planner, best.sites, 0, limit)
  proof choices.order_is_ignored(planner, sites_of(steps), chosen.sites)
  proof choices.no_set_is_larger(planner)
  network = planner.network(steps.map(step => step.site))
  Plan {
    limit,
    is_best: tried == min(limit, planner.sites.size),
    steps,
    faults: parallel.map(today, fault => PlannedFault(network, fault, planner.failures)),
  }
}

// The largest n, up to the number of sites, that has at most `budget` sets of 1 to n sites.
fn largest_within(site_count: Size, budget: Size) -> Size {
  claim result <= site_count

  var sets_of_size: i128 = 1, total: i128 = 0
  for size in 0..site_count {
    sets_of_size = sets_of_size * (site_count - size) / (size + 1)
    total += sets_of_size
    if total > budget { return size }
  }

  site_count
}

fn building_order(planner: Planner, sites: [Size]) -> List<Step> {
  proved require planner.is_set(sites)
  claim is_permutation(sites_of(result), sites) and planner.is_set(sites_of(result))
  claim have_true_figures(planner, result)

  var steps = List<Step>(), remaining = copy sites
  while not remaining.is_empty() {
    invariant is_permutation(sites_of(steps) + remaining, sites)

    next = planner.best_step(steps.map(step => step.site), remaining)
    steps.push(next)
    _ = remaining.remove(remaining.find(next.site) else panic("the step is one of the candidates"))
  }

  steps
}

fn PlannedFault.new(network: [Point], fault: Fault, failures: Size) -> PlannedFault {
  claim describes(network, fault, failures, result)

  depths = parallel.map(fault.points, along => Survey(network, along.point).depth)
  prove depths == fault.points.map(along => along.point).map(point => terms.depth(network, point))
  PlannedFault {
    depth: depths.min() else panic("a fault has at least one point"),
    points_outside: depths.count(depth => faults.standing(depth, failures) is :outside),
    points_at_risk: depths.count(depth => faults.standing(depth, failures) is :at_risk),
  }
}

// A plan for several new stations: which sites, in what order, and what they'd do for each fault.
import parallel
import ./choices { Planner, Step }
import ./faults { Fault }
import ./plane { Point }
import ./survey { Survey }

// If there are no more sets of sites than this, the plan is exactly the best.
pub const max_sets = 1_000_000

// The most sites that a plan may have.
pub type Limit = Int where it >= 1

pub data Plan {
  limit: Limit,
  is_best: Bool,
  steps: List<Step>,
  faults: List<PlannedFault>,  // In the same order as today's.
}

// A fault once the whole plan is built.
pub data PlannedFault { depth: Size, points_outside: Size, points_at_risk: Size }

// Plans at most `limit` sites, by trying up to `budget` sets and then adding one site at a time.
pub fn Plan.new(planner: Planner, today: [Fault], limit: Limit, budget: Size = max_sets) -> Plan {
  most = min(limit, planner.sites.size)
  tried = min(most, largest_within(planner.sites.size, budget))
  best = planner.best_set(tried)
  chosen = if tried == most { best } else { planner.extended(best, most) }
  steps = building_order(planner, chosen.sites)
  network = planner.network(steps.map(step => step.site))
  Plan {
    limit,
    is_best: tried == most,
    steps,
    faults: parallel.map(today, fault => PlannedFault(network, fault, planner.failures)),
  }
}

// The largest n, up to the number of sites, that has at most `budget` sets of 1 to n sites.
fn largest_within(site_count: Size, budget: Size) -> Size {
  var sets_of_size: i128 = 1, total: i128 = 0
  for size in 0..site_count {
    sets_of_size = sets_of_size * (site_count - size) / (size + 1)
    total += sets_of_size
    if total > budget { return size }
  }

  site_count
}

fn building_order(planner: Planner, sites: [Size]) -> List<Step> {
  var steps = List<Step>(), remaining = copy sites
  while not remaining.is_empty() {
    next = planner.best_step(steps.map(step => step.site), remaining)
    steps.push(next)
    remaining.retain(site => site != next.site)
  }

  steps
}

fn PlannedFault.new(network: [Point], fault: Fault, failures: Size) -> PlannedFault {
  depths = parallel.map(fault.points, along => Survey(network, along.point).depth)
  PlannedFault {
    depth: depths.min() else panic("a fault has at least one point"),
    points_outside: depths.count(depth => faults.standing(depth, failures) is :outside),
    points_at_risk: depths.count(depth => faults.standing(depth, failures) is :at_risk),
  }
}

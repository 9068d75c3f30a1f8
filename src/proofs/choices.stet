part of choices

spec fn is_rising(planner: Planner, set: [Size]) -> Bool {
  every i, site in set {
    site < planner.sites.size and every j in 0..i { set[j] < site }
  }
}

// Whether these points give the same figures as all the fault points, for any set within the limit.
spec fn give_true_figures(planner: Planner, points: [Point], limit: Int) -> Bool {
  every set: List<Size> {
    if set.size <= limit {
      terms.figures(planner.stations + planner.positions(set), points, planner.failures)
        == planner.figures(set)
    }
  }
}

spec fn is_forecast_for(planner: Planner, built: [Size], ahead: Forecast) -> Bool {
  ahead.stations == planner.stations
    and give_true_figures(planner, ahead.fault_points, built.size + ahead.room)
    and ahead.sites == planner.sites
    and ahead.built == planner.positions(built)
    and ahead.next_site == if built.last() is some(last) { last + 1 } else { 0 }
}

// Whether no rising set within the limit that starts with the built sites beats the choice.
spec fn is_best_from(planner: Planner, built: [Size], limit: Int, choice: Choice) -> Bool {
  opaque

  planner.is_choice(choice) and choice.sites.size <= limit and every set: List<Size> {
    if is_rising(planner, set) and built.is_prefix_of(set) and set.size <= limit {
      not planner.beats(set, choice.sites)
    }
  }
}

spec fn are_unused(planner: Planner, set: [Size], unused: [Size]) -> Bool {
  (every site in unused { site < planner.sites.size and not set.has(site) })
    and every site in 0..planner.sites.size { set.has(Size(site)) or unused.has(Size(site)) }
}

proof fn one_more_site(planner: Planner, built: [Size], site: Size) {
  require site < planner.sites.size
  claim planner.positions(built + [site]) == planner.positions(built) + [planner.sites[site]]
  claim planner.stations + planner.positions(built + [site])
    == planner.stations + planner.positions(built) + [planner.sites[site]]
}

pub proof fn order_is_ignored(planner: Planner, a: [Size], b: [Size]) {
  require is_permutation(a, b)
  claim planner.ties(a, b)

  terms.figures_ignore_order(
    planner.stations + planner.positions(a),
    planner.stations + planner.positions(b),
    planner.fault_points,
    planner.failures,
  )
}

proof fn only_set_is_best(planner: Planner, choice: Choice) {
  require planner.is_choice(choice)
  claim is_best_from(planner, choice.sites, choice.sites.size, choice)
}

proof fn rises_by_steps(planner: Planner, set: [Size], from: Int, to: Int) {
  require is_rising(planner, set), 0 <= from <= to < set.size
  claim set[to] - set[from] >= to - from

  if from < to { rises_by_steps(planner, set, from, to - 1) }
}

// A higher limit changes nothing if there was already room for all the later sites.
proof fn sites_run_out(planner: Planner, built: [Size], reached: Int, limit: Int, choice: Choice) {
  require not built.is_empty(), is_best_from(planner, built, reached, choice)
  require reached == min(limit, built.size + planner.sites.size - 1 - built[built.size - 1])
  claim is_best_from(planner, built, limit, choice)

  prove every set: List<Size> {
    if is_rising(planner, set) and built.is_prefix_of(set) and set.size <= limit {
      set.size <= reached
    }
  } by {
    rises_by_steps(planner, set, built.size - 1, set.size - 1)
  }
}

// There's a branch for each site that could come next, and a last one for stopping here.
proof fn best_of_branches(
  planner: Planner,
  built: [Size],
  first: Size,
  limit: Int,
  found: [Choice],
  chosen: Choice,
) {
  require built.size <= limit, first == if built.last() is some(last) { last + 1 } else { 0 }
  require found.size == planner.sites.size - first + 1, found.has(chosen)
  require every i in 0..found.size - 1 {
    is_best_from(planner, built + [Size(first + i)], limit, found[i])
  }

  require found[found.size - 1].sites == built, planner.is_choice(found[found.size - 1])
  require every other in found {
    not terms.is_better(other.outcome.figures(), chosen.outcome.figures())
      and (other.outcome != chosen.outcome or other.sites.size >= chosen.sites.size)
  }

  claim is_best_from(planner, built, limit, chosen)

  prove every i, other in found { planner.is_choice(other) and other.sites.size <= limit } by {
    if i < found.size - 1 {
      unfold is_best_from(planner, built + [Size(first + i)], limit, found[i])
    }
  }

  prove every other in found { not planner.beats(other.sites, chosen.sites) }
  prove every set: List<Size> {
    if is_rising(planner, set) and built.is_prefix_of(set) and set.size <= limit {
      not planner.beats(set, chosen.sites)
    }
  } by {
    if set.size == built.size {
      prove set == built
    } else {
      branch = set[built.size] - first
      prove 0 <= branch < found.size - 1
      prove (built + [Size(first + branch)]).is_prefix_of(set)
      unfold is_best_from(planner, built + [Size(first + branch)], limit, found[branch])
    }
  }
}

proof fn rising_sets_are_enough(planner: Planner, best: Choice, limit: Int) {
  require is_best_from(planner, [], limit, best)
  claim planner.is_choice(best) and best.sites.size <= limit
  claim planner.is_unbeaten(best.sites, limit)

  prove every set: List<Size> {
    if planner.is_set(set) and set.size <= limit { not planner.beats(set, best.sites) }
  } by {
    rising = set.sorted()
    order_is_ignored(planner, rising, set)
    prove is_rising(planner, rising)
  }
}

proof fn nothing_is_next(planner: Planner, set: [Size], limit: Int) {
  require every site in 0..planner.sites.size {
    set.has(Size(site))
      or not terms.is_better(planner.figures(set + [Size(site)]), planner.figures(set))
  }

  claim planner.grown(set, limit) == set
}

proof fn best_step_decides(planner: Planner, set: [Size], best: Size, limit: Int) {
  require best < planner.sites.size, not set.has(best), set.size < limit
  require every other in 0..planner.sites.size {
    set.has(Size(other)) or not planner.goes_before(set, other, best)
  }

  claim planner.grown(set, limit)
    == if terms.is_better(planner.figures(set + [best]), planner.figures(set)) {
      planner.grown(set + [best], limit)
    } else {
      set
    }

  if terms.is_better(planner.figures(set + [best]), planner.figures(set)) {
    prove range_list(0, planner.sites.size)[best] == best
    prove range_list(0, planner.sites.size).find_where(site => planner.is_next(set, site)) == best
  }
}

// Going on for longer only adds sites that make the set better.
pub proof fn growing_helps(planner: Planner, set: [Size], fewer: Int, more: Int) {
  require fewer <= more
  claim planner.grown(set, more) == planner.grown(set, fewer)
    or terms.is_better(
      planner.figures(planner.grown(set, more)),
      planner.figures(planner.grown(set, fewer)),
    )
  claim planner.grown(set, more).size <= max(set.size, more)
  decreases more - set.size

  if set.size < more
      and range_list(0, planner.sites.size).find_where(site => planner.is_next(set, site))
        is some(next) {
    growing_helps(planner, set + [Size(next)], fewer, more)
  }
}

// The best of the first `count` sites, as the only new one.
spec fn best_alone(planner: Planner, count: Size) -> Size {
  require count >= 1
  claim result < count and every other in 0..count { not planner.goes_before([], other, result) }

  if count == 1 { return 0 }
  earlier = best_alone(planner, count - 1)
  if planner.goes_before([], count - 1, earlier) { count - 1 } else { earlier }
}

proof fn one_step_is_best(planner: Planner, limit: Size) {
  require limit <= 1
  claim planner.is_unbeaten(planner.grown([], limit), limit)
    and planner.grown([], limit).size <= limit

  growing_helps(planner, [], 0, limit)
  chosen = planner.grown([], limit)
  prove every set: List<Size> {
    if planner.is_set(set) and set.size <= limit { not planner.beats(set, chosen) }
  } by {
    if not set.is_empty() {
      best = best_alone(planner, planner.sites.size)
      prove not planner.goes_before([], set[0], best)
      best_step_decides(planner, [], best, limit)
    }
  }
}

pub proof fn no_set_is_larger(planner: Planner) {
  claim every set: List<Size> {
    if planner.is_set(set) { set.size <= planner.sites.size }
  } by {
    pigeonhole_in_range(set, site => site, 0, planner.sites.size)
  }
}

spec fn no_deeper_than(stations: [Point], points: [Point], deepest: Int) -> [Point] {
  points.filter(point => terms.depth(stations, point) <= deepest)
}

spec fn points_that_decide(planner: Planner, limit: Int) -> [Point] {
  worst = terms.worst_depth(planner.stations, planner.fault_points)
  no_deeper_than(planner.stations, planner.fault_points, max(worst + limit, planner.failures))
}

proof fn each_site_adds_at_most_one(stations: [Point], added: [Point], point: Point) {
  claim terms.depth(stations, point)
    <= terms.depth(stations + added, point)
    <= terms.depth(stations, point) + added.size

  terms.depth_exists(stations, point)
  terms.depth_exists(stations + added, point)
}

proof fn deep_points_never_count(
  stations: [Point],
  added: [Point],
  points: [Point],
  failures: Int,
  deepest: Int,
) {
  require not points.is_empty(), deepest >= failures
  require deepest >= terms.worst_depth(stations, points) + added.size
  claim terms.figures(stations + added, no_deeper_than(stations, points, deepest), failures)
    == terms.figures(stations + added, points, failures)

  (network, shallow) = (stations + added, no_deeper_than(stations, points, deepest))
  prove every point in points {
    terms.depth(stations, point)
      <= terms.depth(network, point)
      <= terms.depth(stations, point) + added.size
  } by {
    each_site_adds_at_most_one(stations, added, point)
  }

  prove terms.worst_depth(network, points) <= deepest
  prove terms.worst_depth(network, shallow) == terms.worst_depth(network, points)
}

proof fn deciding_points_are_enough(planner: Planner, limit: Int) {
  claim give_true_figures(planner, points_that_decide(planner, limit), limit)

  deciding = points_that_decide(planner, limit)
  deepest = max(terms.worst_depth(planner.stations, planner.fault_points) + limit, planner.failures)
  prove every set: List<Size> {
    if set.size <= limit {
      terms.figures(planner.stations + planner.positions(set), deciding, planner.failures)
        == planner.figures(set)
    }
  } by {
    deep_points_never_count(
      planner.stations,
      planner.positions(set),
      planner.fault_points,
      planner.failures,
      deepest,
    )
  }
}

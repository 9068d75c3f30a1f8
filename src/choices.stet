// Chooses sets of sites to build together.
import parallel
import ./forecast { Forecast }
import ./outcomes { Outcome }
import ./plane { Point }
import ./survey { Survey }
import ./terms { Figures }
import ./worst { Worst }

part proofs/choices

// The sites are in the order of today's ranking, and each is known by its index there.
pub data Planner { stations: [Point], fault_points: [Point], sites: [Point], failures: Size }
  where not fault_points.is_empty()

pub data Choice { sites: List<Size>, outcome: Outcome }

// A site, and the outcome once it has been built after some others.
pub data Step { site: Size, outcome: Outcome }

pub spec fn Planner.is_set(self, set: [Size]) -> Bool {
  set.all_distinct(site => site) and every site in set { site < @sites.size }
}

// Where these sites are on the ground.
pub spec fn Planner.positions(self, set: [Size]) -> [Point] {
  set.map(site => @sites.get(site) else Point { x: 0, y: 0 })
}

// What the network would really have with these sites built.
pub spec fn Planner.figures(self, set: [Size]) -> Figures {
  terms.figures(@stations + @positions(set), @fault_points, @failures)
}

pub spec fn Planner.is_choice(self, choice: Choice) -> Bool {
  @is_set(choice.sites) and choice.outcome.figures() == @figures(choice.sites)
}

// Whether one set has better figures than another, or the same with fewer sites.
pub spec fn Planner.beats(self, a: [Size], b: [Size]) -> Bool {
  terms.is_better(@figures(a), @figures(b)) or (@figures(a) == @figures(b) and a.size < b.size)
}

pub spec fn Planner.ties(self, a: [Size], b: [Size]) -> Bool {
  @figures(a) == @figures(b) and a.size == b.size
}

pub spec fn Planner.is_unbeaten(self, chosen: [Size], limit: Int) -> Bool {
  every set: List<Size> {
    if @is_set(set) and set.size <= limit { not @beats(set, chosen) }
  }
}

// Whether site a makes a better set with those that are built than b does.
pub spec fn Planner.goes_before(self, built: [Size], a: Size, b: Size) -> Bool {
  (with_a, with_b) = (@figures(built + [a]), @figures(built + [b]))
  terms.is_better(with_a, with_b) or (with_a == with_b and a < b)
}

// Whether the site makes the set better, and more so than any other does.
pub spec fn Planner.is_next(self, set: [Size], site: Int) -> Bool {
  opaque

  0 <= site < @sites.size
    and not set.has(Size(site))
    and terms.is_better(@figures(set + [Size(site)]), @figures(set))
    and every other in 0..@sites.size { set.has(Size(other)) or not @goes_before(set, other, site) }
}

// The set once each next site has been added in turn, up to the limit.
pub spec fn Planner.grown(self, set: [Size], limit: Int) -> [Size] {
  decreases limit - set.size

  if set.size >= limit { return set }
  next = range_list(0, @sites.size).find_where(site => @is_next(set, site)) else return set
  @grown(set + [Size(next)], limit)
}

// The stations that there would be with these sites built.
pub fn Planner.network(self, built: [Size]) -> List<Point> {
  proved require every site in built { site < @sites.size }
  claim result == @stations + @positions(built)

  @stations + built.map(site => @sites[site])
}

// The candidate that makes the best set with the sites that are built.
pub fn Planner.best_step(self, built: [Size], candidates: [Size]) -> Step {
  require not candidates.is_empty()
  proved require every site in built { site < @sites.size }
  proved require every site in candidates { site < @sites.size }
  claim candidates.has(result.site) and result.outcome.figures() == @figures(built + [result.site])
  claim every other in candidates { not @goes_before(built, other, result.site) }

  positions = candidates.map(site => @sites[site])
  found = outcomes.with_each_site(@network(built), @fault_points, positions, @failures)
  steps = List.filled_by(candidates.size, i => Step { site: candidates[i], outcome: found[i] })
  prove every i, site in candidates {
    steps[i].site == site and steps[i].outcome.figures() == @figures(built + [site])
  }

  steps.min_by(step => (step.outcome.key(), step.site)) else panic("there's a candidate")
}

// Keeps adding the best site, until there are `limit` or no one site makes the set better.
pub fn Planner.extended(self, start: Choice, limit: Int) -> Choice {
  proved require @is_choice(start)
  claim @is_choice(result) and result.sites == @grown(start.sites, limit)

  var chosen = start
  var unused = List.filled_by(@sites.size, site => Size(site))
  unused.retain(site => not start.sites.has(site))
  while chosen.sites.size < limit and not unused.is_empty() {
    invariant @is_choice(chosen) and are_unused(self, chosen.sites, unused)
    invariant @grown(chosen.sites, limit) == @grown(start.sites, limit)

    step = @best_step(chosen.sites, unused)
    proof best_step_decides(self, chosen.sites, step.site, limit)
    if step.outcome.key() >= chosen.outcome.key() { break }
    chosen = Choice { sites: chosen.sites + [step.site], outcome: step.outcome }
    unused.retain(site => site != step.site)
  }

  proof if unused.is_empty() { nothing_is_next(self, chosen.sites, limit) }
  chosen
}

// Tries every set of at most `limit` sites.
pub fn Planner.best_set(self, limit: Size) -> Choice {
  claim @is_choice(result) and result.sites.size <= limit
  claim @is_unbeaten(result.sites, limit)

  // A forecast makes each set quick to try, but holds a count for every site at every point. If
  // the sites are only tried singly, there may be far too many of them for that.
  if limit <= 1 { @best_by_surveys(limit) } else { @best_by_forecast(limit) }
}

fn Planner.best_by_surveys(self, limit: Size) -> Choice {
  proved require limit <= 1
  claim @is_choice(result) and result.sites.size <= limit
  claim @is_unbeaten(result.sites, limit)

  proof one_step_is_best(self, limit)
  @extended(@choice([], @fault_points, @depths_today()), limit)
}

fn Planner.best_by_forecast(self, limit: Size) -> Choice {
  proved require limit > 0
  claim @is_choice(result) and result.sites.size <= limit
  claim @is_unbeaten(result.sites, limit)

  points = @deciding_points(limit)
  proof deciding_points_are_enough(self, limit)
  best = @best_superset([], Forecast(@stations, points, @sites, limit))
  proof rising_sets_are_enough(self, best, limit)
  best
}

fn Planner.depths_today(self) -> List<Size> {
  claim terms.are_depths(@stations, @fault_points, result)

  parallel.map(@fault_points, point => Survey(@stations, point).depth)
}

// The fault points that can count in the figures for a set of up to `limit` sites. The others are
// safe, and too deep ever to be the worst, since a site adds at most 1 to a depth.
fn Planner.deciding_points(self, limit: Size) -> List<Point> {
  claim result == points_that_decide(self, limit)

  depths = @depths_today()
  deepest = max(Worst(depths).depth + limit, @failures)
  var deciding = List<Point>()
  for index, point in @fault_points {
    if depths[index] <= deepest { deciding.push(point) }
  }

  deciding
}

// The best set that has the built sites, and any that rank below them all, within the room left.
fn Planner.best_superset(self, built: [Size], ahead: Forecast) -> Choice {
  proved require is_forecast_for(self, built, ahead) and is_rising(self, built)
  proved require ahead.room > 0
  claim is_best_from(self, built, built.size + ahead.room, result)

  first = ahead.next_site
  var found = parallel.filled_by(@sites.size - first, skipped => {
    site = first + skipped
    room = min(ahead.room, @sites.size - site) - 1
    proof one_more_site(self, built, site)
    best = if room == 0 {
      @choice(built + [site], ahead.fault_points, ahead.depths_with(site))
    } else {
      @best_superset(built + [site], ahead.with_site(site, room))
    }

    proof if room == 0 { only_set_is_best(self, best) }
    proof sites_run_out(self, built + [site], built.size + 1 + room, built.size + ahead.room, best)
    best
  })

  found.push(@choice(built, ahead.fault_points, ahead.depths()))
  chosen = found.min_by(choice => (choice.outcome.key(), choice.sites.size, choice.sites[..]))
    else panic("the built sites are a set")
  proof best_of_branches(self, built, first, built.size + ahead.room, found, chosen)
  chosen
}

// `depths` are those of `points` once the sites are built. The points needn't be all the fault
// points, so long as they give the same figures.
fn Planner.choice(self, sites: [Size], points: [Point], depths: [Size]) -> Choice {
  proved require @is_set(sites) and give_true_figures(self, points, sites.size)
  proved require terms.are_depths(@stations + @positions(sites), points, depths)
  claim result.sites == sites and @is_choice(result)

  outcome = Outcome(depths, @failures)
  proof outcomes.depths_give_figures(
    @stations + @positions(sites),
    points,
    depths,
    @failures,
    outcome,
  )
  Choice { sites, outcome }
}

// Chooses sets of sites to build together.
import parallel
import ./forecast { Forecast }
import ./outcomes { Outcome }
import ./plane { Point }
import ./survey { Survey }

// The sites are in the order of today's ranking, and each is known by its position there.
pub data Planner { stations: [Point], fault_points: [Point], sites: [Point], failures: Size }
  where not fault_points.is_empty()

pub data Choice { sites: List<Size>, outcome: Outcome }

// A site, and the outcome once it has been built after some others.
pub data Step { site: Size, outcome: Outcome }

// The stations that there would be with these sites built.
pub fn Planner.network(self, built: [Size]) -> List<Point> {
  @stations + built.map(site => @sites[site])
}

// The candidate that makes the best set with the sites that are built.
pub fn Planner.best_step(self, built: [Size], candidates: [Size]) -> Step {
  require not candidates.is_empty()

  positions = candidates.map(site => @sites[site])
  found = outcomes.with_each_site(@network(built), @fault_points, positions, @failures)
  steps = List.filled_by(candidates.size, i => Step { site: candidates[i], outcome: found[i] })
  steps.min_by(step => (step.outcome.key(), step.site)) else panic("there's a candidate")
}

// Keeps adding the best site, until there are `limit` or no one site makes the set better.
pub fn Planner.extended(self, start: Choice, limit: Int) -> Choice {
  var chosen = start
  var unused = List.filled_by(@sites.size, site => Size(site))
  unused.retain(site => not start.sites.has(site))
  while chosen.sites.size < limit and not unused.is_empty() {
    step = @best_step(chosen.sites, unused)
    if step.outcome.key() >= chosen.outcome.key() { break }
    chosen = Choice { sites: chosen.sites + [step.site], outcome: step.outcome }
    unused.retain(site => site != step.site)
  }

  chosen
}

// Tries every set of at most `limit` sites.
pub fn Planner.best_set(self, limit: Size) -> Choice {
  if limit >= 2 {
    return @best_superset([], Forecast(@stations, @fault_points, @sites, limit))
  }

  // A forecast has a count for every site at every point, and here there may be very many sites.
  depths = parallel.map(@fault_points, point => Survey(@stations, point).depth)
  @extended(Choice { sites: [], outcome: Outcome(depths, @failures) }, limit)
}

// The best set that has the built sites, and any that rank below them all, within the room left.
fn Planner.best_superset(self, built: [Size], ahead: Forecast) -> Choice {
  first = if built.last() is some(last) { last + 1 } else { 0 }
  var found = parallel.filled_by(@sites.size - first, skipped => {
    site = first + skipped
    room = min(ahead.room, @sites.size - site) - 1
    if room == 0 {
      Choice { sites: built + [site], outcome: Outcome(ahead.depths_with(site), @failures) }
    } else {
      @best_superset(built + [site], ahead.with_site(site, room))
    }
  })

  found.push(Choice { sites: built, outcome: Outcome(ahead.depths(), @failures) })
  found.min_by(choice => (choice.outcome.key(), choice.sites.size, choice.sites[..]))
    else panic("the built sites are a set")
}

// What a network does for the fault points, in the figures that sets of new sites are judged by.
import parallel
import ./faults
import ./plane { Point }
import ./survey { Survey }
import ./terms { Figures }
import ./worst { Worst }

part proofs/outcomes

// Each survey is as large as the network, so only this many are in memory at a time.
const batch_size = 64

pub data Outcome { worst: Worst, points_not_safe: Size }

pub spec fn Outcome.figures(self) -> Figures {
  Figures {
    worst_depth: @worst.depth,
    points_at_worst: @worst.points,
    points_not_safe: @points_not_safe,
  }
}

pub spec fn sums_up(depths: [Size], failures: Int, outcome: Outcome) -> Bool {
  depths.has(outcome.worst.depth)
    and (every depth in depths { depth >= outcome.worst.depth })
    and outcome.worst.points == depths.count(depth => depth == outcome.worst.depth)
    and outcome.points_not_safe == depths.count(depth => depth <= failures)
}

// The outcome for fault points of these depths.
pub fn Outcome.new(depths: [Size], failures: Size) -> Outcome {
  claim sums_up(depths, failures, result)

  Outcome {
    worst: Worst(depths),
    points_not_safe: depths.count(depth => faults.standing(depth, failures) is not :safe),
  }
}

// The better of two outcomes has the smaller key.
pub fn Outcome.key(self) -> (Int, Int, Int) { (-@worst.depth, @worst.points, @points_not_safe) }

// The outcome for two groups of fault points together.
fn Outcome.joined(self, other: Outcome) -> Outcome {
  Outcome {
    worst: @worst.joined(other.worst),
    points_not_safe: @points_not_safe + other.points_not_safe,
  }
}

// For each site, the outcome if it alone were added to the stations.
pub fn with_each_site(
  stations: [Point],
  fault_points: [Point],
  sites: [Point],
  failures: Size,
) -> List<Outcome> {
  require not fault_points.is_empty()
  claim result.size == sites.size
  claim every i, site in sites {
    result[i].figures() == terms.figures(stations + [site], fault_points, failures)
  }

  if fault_points.size > batch_size {
    half = fault_points.size / 2
    first = with_each_site(stations, fault_points[..half], sites, failures)
    second = with_each_site(stations, fault_points[half..], sites, failures)
    return List.filled_by(sites.size, site => {
      both = first[site].joined(second[site])
      proof halves_join(
        stations + [sites[site]],
        fault_points,
        half,
        failures,
        first[site],
        second[site],
        both,
      )
      both
    })
  }

  surveys = parallel.filled_by(fault_points.size, i => Survey(stations, fault_points[i]))
  prove every i, found in surveys {
    found.fan.stations == stations and found.fan.center == fault_points[i]
  }

  parallel.map(sites, site => {
    depths = surveys.map(survey => survey.depth_with(site))
    outcome = Outcome(depths, failures)
    proof depths_give_figures(stations + [site], fault_points, depths, failures, outcome)
    outcome
  })
}

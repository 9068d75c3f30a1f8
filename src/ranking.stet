// Ranks the sites for one new station by what each would do for the fault points.
import ./places { Place }
import ./plane { Point }
import ./survey { Survey }
import ./terms
import ./worst { Worst }

// A site, and the state of the fault points if it alone were built.
pub data RankedSite { place: Place, worst: Worst, points_deepened: Size }

// Whether every site is there once with its true worst depth, and no site above it has a smaller
// one.
pub spec fn is_ranking(
  stations: [Point],
  fault_points: [Point],
  sites: [Place],
  ranked: [RankedSite],
) -> Bool {
  is_permutation(ranked.map(site => site.place), sites)
    and (every site in ranked {
      terms.is_worst_depth(stations + [site.place.point], fault_points, site.worst.depth)
    })
    and every i in 1..ranked.size { ranked[i - 1].worst.depth >= ranked[i].worst.depth }
}

// Returns the sites best first. The sort is stable, so those that tie keep their order.
pub fn rank(stations: [Point], fault_points: [Point], sites: [Place]) -> List<RankedSite> {
  require not fault_points.is_empty()
  claim is_ranking(stations, fault_points, sites, result)

  var ranked = judge(stations, fault_points, sites)
  ranked.sort_by(site => (-site.worst.depth, site.worst.points, -site.points_deepened))
  ranked
}

// Goes by fault point and not by site, so that only one survey is in memory at a time.
fn judge(stations: [Point], fault_points: [Point], sites: [Place]) -> List<RankedSite> {
  require not fault_points.is_empty()
  claim result.map(site => site.place) == sites
  claim every site in result {
    terms.is_worst_depth(stations + [site.place.point], fault_points, site.worst.depth)
  }

  // No point can be deeper than this.
  no_points = Worst { depth: stations.size + 1, points: 0 }
  var found = sites.map(place => RankedSite { place, worst: no_points, points_deepened: 0 })
  for done, point in fault_points {
    invariant every i, place in sites {
      found[i].place == place
        and if done == 0 {
          found[i].worst.depth == stations.size + 1
        } else {
          terms.is_worst_depth(stations + [place.point], fault_points[..done], found[i].worst.depth)
        }
    }

    survey = Survey(stations, point)
    found.parallel_each((_, edit site) => {
      site.add_point(survey.depth, survey.depth_with(site.place.point))
    })
  }

  found
}

fn RankedSite.add_point(edit self, depth_before: Size, depth: Size) {
  @worst = @worst.joined(Worst { depth, points: 1 })
  if depth > depth_before { @points_deepened += 1 }
}

// Ranks the sites for one new station by what each would do for the fault points.
import ./plane { Point }
import ./survey { Survey }
import ./terms

// The state of the fault points once a site has its station.
pub data Prospect {
  site: Size,  // The site's position in the list of sites.
  worst_depth: Size,
  points_at_worst: Size,
  points_deepened: Size,
}

// Whether every site is there once with its true worst depth, and no site above it has a smaller
// one.
pub spec fn is_ranking(
  stations: [Point],
  fault_points: [Point],
  sites: [Point],
  ranked: [Prospect],
) -> Bool {
  ranked.size == sites.size
    and (every site in 0..sites.size {
      any prospect in ranked { prospect.site == site }
    })
    and (every prospect in ranked {
      prospect.site < sites.size
        and terms.is_worst_depth(
          stations + [sites[prospect.site]],
          fault_points,
          prospect.worst_depth,
        )
    })
    and every i in 1..ranked.size { ranked[i - 1].worst_depth >= ranked[i].worst_depth }
}

// Returns a prospect for each site, best first.
pub fn rank(stations: [Point], fault_points: [Point], sites: [Point]) -> List<Prospect> {
  require not fault_points.is_empty()
  claim is_ranking(stations, fault_points, sites, result)

  prospects(stations, fault_points, sites).sorted_by(prospect => {
    (-prospect.worst_depth, prospect.points_at_worst, -prospect.points_deepened, prospect.site)
  })
}

// Goes by fault point and not by site, so that only one survey is in memory at a time.
fn prospects(stations: [Point], fault_points: [Point], sites: [Point]) -> List<Prospect> {
  require not fault_points.is_empty()
  claim result.size == sites.size
  claim every site in 0..sites.size {
    result[site].site == site
      and terms.is_worst_depth(stations + [sites[site]], fault_points, result[site].worst_depth)
  }

  var found = List.filled_by(sites.size, site => {
    Prospect { site, worst_depth: stations.size + 1, points_at_worst: 0, points_deepened: 0 }
  })

  for done, point in fault_points {
    invariant every site in 0..sites.size {
      found[site].site == site
        and if done == 0 {
          found[site].worst_depth == stations.size + 1
        } else {
          terms.is_worst_depth(
            stations + [sites[site]],
            fault_points[..done],
            found[site].worst_depth,
          )
        }
    }

    survey = Survey(stations, point)
    found.parallel_each((site, edit prospect) => {
      prospect.add_point(survey.depth, survey.depth_with(sites[site]))
    })
  }

  found
}

fn Prospect.add_point(edit self, depth_before: Size, depth: Size) {
  if depth < @worst_depth {
    @worst_depth = depth
    @points_at_worst = 0
  }

  if depth == @worst_depth { @points_at_worst += 1 }
  if depth > depth_before { @points_deepened += 1 }
}

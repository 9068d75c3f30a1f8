// Ranks the sites for one new station by what each would do for the fault points.
import ./plane { Point }
import ./survey { Survey }
import ./terms
import ./worst { Worst }

// The state of the fault points once a site has its station.
pub data Prospect {
  site: Size,  // The site's position in the list of sites.
  worst: Worst,
  points_deepened: Size,
}

// Whether every site is there once with its true worst depth, and no site above it has a smaller
// one.
pub spec fn is_ranking(
  stations: [Point],
  fault_points: [Point],
  sites: [Point],
  ranked: [Prospect],
) -> Bool {
  ranked.size == sites.size
    and (every site in 0..sites.size {
      any prospect in ranked { prospect.site == site }
    })
    and (every prospect in ranked {
      prospect.site < sites.size
        and terms.is_worst_depth(
          stations + [sites[prospect.site]],
          fault_points,
          prospect.worst.depth,
        )
    })
    and every i in 1..ranked.size { ranked[i - 1].worst.depth >= ranked[i].worst.depth }
}

// Returns a prospect for each site, best first.
pub fn rank(stations: [Point], fault_points: [Point], sites: [Point]) -> List<Prospect> {
  require not fault_points.is_empty()
  claim is_ranking(stations, fault_points, sites, result)

  prospects(stations, fault_points, sites).sorted_by(prospect => {
    (-prospect.worst.depth, prospect.worst.points, -prospect.points_deepened, prospect.site)
  })
}

// Goes by fault point and not by site, so that only one survey is in memory at a time.
fn prospects(stations: [Point], fault_points: [Point], sites: [Point]) -> List<Prospect> {
  require not fault_points.is_empty()
  claim result.size == sites.size
  claim every site in 0..sites.size {
    result[site].site == site
      and terms.is_worst_depth(stations + [sites[site]], fault_points, result[site].worst.depth)
  }

  var found = List.filled_by(sites.size, site => {
    Prospect { site, worst: Worst { depth: stations.size + 1, points: 0 }, points_deepened: 0 }
  })

  for done, point in fault_points {
    invariant every site in 0..sites.size {
      found[site].site == site
        and if done == 0 {
          found[site].worst.depth == stations.size + 1
        } else {
          terms.is_worst_depth(
            stations + [sites[site]],
            fault_points[..done],
            found[site].worst.depth,
          )
        }
    }

    survey = Survey(stations, point)
    found.parallel_each((site, edit prospect) => {
      prospect.add_point(survey.depth, survey.depth_with(sites[site]))
    })
  }

  found
}

fn Prospect.add_point(edit self, depth_before: Size, depth: Size) {
  @worst = @worst.joined(Worst { depth, points: 1 })
  if depth > depth_before { @points_deepened += 1 }
}

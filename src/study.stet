// All that a run finds out about a network.
import ./choices { Planner }
import ./faults { Fault }
import ./places { Place, positions }
import ./plane { Point }
import ./plans { Limit, Plan }
import ./ranking { RankedSite }
import ./regions { Region }
import ./survey
import ./terms { Spot }

// Only `Study.new` makes one, so its claims cover all that the report and the map are given.
pub type Study {
  pub readonly stations: List<Place>,
  pub readonly sites: List<RankedSite>,  // Best first. A site is known by its index here.
  pub readonly failures: Size,
  pub readonly regions: List<Region>,
  pub readonly faults: List<Fault>,
  pub readonly plan: Plan?,
}
  claim regions.are_regions(positions(@stations), @regions)

pub fn Study.new(
  stations: [Place],
  fault_rows: [Place],
  sites: [Place],
  failures: Size,
  build: Limit? = none,
) -> Study {
  require sites.is_empty() or not fault_rows.is_empty()
  require build is none or not sites.is_empty()
  claim result.stations == stations and result.failures == failures
  claim faults.are_faults_of(fault_rows, result.faults)
  claim every fault in result.faults { faults.is_assessed(positions(stations), fault, failures) }
  claim ranking.is_ranking(positions(stations), positions(fault_rows), sites, result.sites)
  claim result.plan?.limit == build
  claim if result.plan is some(plan) {
    any planner: Planner {
      planner.stations == positions(stations)
        and planner.fault_points == positions(fault_rows)
        and planner.sites == result.sites.map(site => site.place.point)
        and planner.failures == failures
        and plans.is_true(planner, result.faults, plan)
    }
  }

  (network, fault_points) = (places.points(stations), places.points(fault_rows))
  assessed = faults.assess(network, fault_rows, failures)
  ranked: List<RankedSite> = if sites.is_empty() {
    []
  } else {
    ranking.rank(network, fault_points, sites)
  }

  plan = build.map(limit => {
    best_first = ranked.map(site => site.place.point)
    Plan(Planner { stations: network, fault_points, sites: best_first, failures }, assessed, limit)
  })

  Study {
    stations,
    sites: ranked,
    failures,
    regions: regions.nested(network),
    faults: assessed,
    plan,
  }
}

// The least depth that stays surrounded, whichever stations fail.
pub fn Study.safe_depth(self) -> Int { @failures + 1 }

// Returns none if so many failures can expose any point.
pub fn Study.safe_region(self) -> read Region? {
  // The safe ground has every point that stays surrounded whichever stations fail, and no other.
  claim if result is some(region) {
    terms.are_safe_corners(positions(@stations), region.corners, @failures)
  }

  claim if result is none {
    every point: Point { not terms.survives(positions(@stations), point, @failures) }
  }

  // It's reported even if it's too small to hold any of the plane's points.
  claim (result is not none)
    == any spot: Spot { terms.is_as_deep(positions(@stations), spot, @failures + 1) }

  prove every point: Point {
    terms.survives(positions(@stations), point, @failures)
      == terms.is_as_deep(positions(@stations), terms.spot_at(point), @failures + 1)
  } by {
    survey.depth_counts_failures(positions(@stations), point, @failures)
    terms.spot_has_depth_of_point(positions(@stations), point, @failures + 1)
  }

  prove if @failures < @regions.size {
    @regions[@failures].depth == @failures + 1
      and any spot: Spot { terms.is_as_deep(positions(@stations), spot, @failures + 1) }
  } by {
    terms.region_has_ground(positions(@stations), @regions[@failures].corners, @failures + 1)
  }

  @regions.first_where(region => region.depth == @safe_depth())
}

pub fn Study.headline(self) -> Text {
  stations = @stations.size.with_noun("station", "stations")
  failures = @failures.with_noun("failure", "failures")
  if @safe_region() is none {
    return "{stations}. No ground is sure to stay surrounded after {failures}."
  }

  "{stations}. Ground of depth {@safe_depth()} or more stays surrounded after any {failures}."
}

// All that a run finds out about a network.
import ./faults { Fault }
import ./places { Place }
import ./ranking { Prospect }
import ./regions { Region }

pub data Study {
  stations: List<Place>,
  sites: List<Place>,
  failures: Size,
  regions: List<Region>,
  faults: List<Fault>,
  ranking: List<Prospect>,
}

pub fn Study.new(stations: [Place], fault_rows: [Place], sites: [Place], failures: Size) -> Study {
  require sites.is_empty() or not fault_rows.is_empty()

  positions = places.points(stations)
  Study {
    stations,
    sites,
    failures,
    regions: regions.nested(positions),
    faults: faults.assess(positions, fault_rows, failures),
    ranking: if sites.is_empty() {
      []
    } else {
      ranking.rank(positions, places.points(fault_rows), places.points(sites))
    },
  }
}

// The least depth that stays surrounded, whichever stations fail.
pub fn Study.safe_depth(self) -> Int { @failures + 1 }

// Returns none if so many failures can expose any point.
pub fn Study.safe_region(self) -> read Region? {
  @regions.first_where(region => region.depth == @safe_depth())
}

pub fn Study.headline(self) -> Text {
  stations = @stations.size.with_noun("station", "stations")
  failures = @failures.with_noun("failure", "failures")
  if @safe_region() is none {
    return "{stations}. No ground is sure to stay surrounded after {failures}."
  }

  "{stations}. Ground of depth {@safe_depth()} or more stays surrounded after any {failures}."
}

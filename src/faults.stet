// How well the stations surround each fault.
import parallel
import ./places { Place }
import ./plane { Point }
import ./survey { Outage, Survey }
import ./terms

// A fault's depth is that of its shallowest point.
pub data Fault { name: Text, depth: Size, points: List<FaultPoint> }

// Outages are only listed at a fault's shallowest points, and at those that aren't safe. Those of
// the other points can run to half of the network, and would bury the ones that matter. They're
// in the report's order, so two points with the same outages have equal lists.
pub data FaultPoint { point: Point, depth: Size, outages: List<Outage> }

pub table Standing | label: Str {
  outside          | "outside"
  at_risk          | "at risk"
  safe             | "safe"
}

pub fn standing(depth: Size, failures: Size) -> Standing {
  if depth == 0 { :outside } else if depth <= failures { :at_risk } else { :safe }
}

// A point is called safe just when no outage of that size exposes it, and outside just when it's
// exposed with every station working.
pub proof fn standing_is_true(stations: [Point], point: Point, depth: Size, failures: Size) {
  require stations.size <= Size.max_items(), depth == terms.depth(stations, point)
  claim (standing(depth, failures) is :safe) == terms.survives(stations, point, failures)
  claim (standing(depth, failures) is :outside) == terms.is_exposed(stations, [], point)

  survey.depth_counts_failures(stations, point, failures)  // This settles "safe".
  survey.depth_counts_failures(stations, point, 0)         // This settles "outside".
}

// Whether there's one fault for each name, which has just the rows of that name, in their order.
pub spec fn are_faults_of(rows: [Place], faults: [Fault]) -> Bool {
  faults.all_distinct(fault => fault.name)
    and (every row in rows {
      any fault in faults { fault.name == row.name }
    })
    and every fault in faults {
      positions(fault) == rows.filter(row => row.name == fault.name).map(row => row.point)
    }
}

spec fn positions(fault: Fault) -> [Point] { fault.points.map(along => along.point) }

// Whether a fault and its points have their true depths, and the right points have their outages.
pub spec fn is_assessed(stations: [Point], fault: Fault, failures: Int) -> Bool {
  terms.is_worst_depth(stations, positions(fault), fault.depth) and every along in fault.points {
    along.depth == terms.depth(stations, along.point)
      and if along.depth <= failures {
        terms.are_outages_within(stations, along.point, failures, along.outages)
      } else if along.depth == fault.depth {
        terms.are_smallest_outages(stations, along.point, along.outages)
      } else {
        along.outages.is_empty()
      }
  }
}

// Gathers the rows that share a name into one fault, keeping their order.
pub fn assess(stations: [Point], rows: [Place], failures: Size) -> List<Fault> {
  claim are_faults_of(rows, result)
  claim every fault in result { is_assessed(stations, fault, failures) }

  rows
    .group_by(row => row.name)
    .map((name, group) => { assess_one(stations, name, places.points(group), failures) })
}

fn assess_one(stations: [Point], name: Str, along: [Point], failures: Size) -> Fault {
  claim result.name == name and positions(result) == along
  claim is_assessed(stations, result, failures)

  var points = parallel.map(along, point => {
    FaultPoint { point, depth: Survey(stations, point).depth, outages: [] }
  })

  depth = points.map(found => found.depth).min() else panic("a fault has at least one point")

  // If the fault is safe, this limit leaves just the smallest outages of its shallowest points.
  limit = max(depth, failures)
  for edit found in points {
    if found.depth <= limit {
      found.outages = survey.outages_within(stations, found.point, limit)
      found.outages.sort_by(outage => (outage.size, outage[..]))
    }
  }

  Fault { name, depth, points }
}

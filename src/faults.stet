// How well the stations surround each fault.
import parallel
import ./places { Place }
import ./plane { Point }
import ./survey { Outage, Survey }

// A fault's depth is that of its shallowest point.
pub data Fault { name: Text, depth: Size, points: List<FaultPoint> }

// Outages are only listed at a fault's shallowest points, and at those that aren't safe. Those of
// the other points can run to half of the network, and would bury the ones that matter.
pub data FaultPoint { point: Point, depth: Size, outages: List<Outage> }

pub table Standing | label: Str {
  outside          | "outside"
  at_risk          | "at risk"
  safe             | "safe"
}

pub fn standing(depth: Size, failures: Size) -> Standing {
  if depth == 0 { :outside } else if depth <= failures { :at_risk } else { :safe }
}

// Gathers the rows that share a name into one fault, keeping their order.
pub fn assess(stations: [Point], rows: [Place], failures: Size) -> List<Fault> {
  var traces = Map<Text, List<Point>>()
  for row in rows { traces.get_or_insert(row.name, []).push(row.point) }
  traces.map((name, points) => assess_one(stations, name, points, failures))
}

fn assess_one(stations: [Point], name: Str, along: [Point], failures: Size) -> Fault {
  var points = parallel.map(along, point => {
    FaultPoint { point, depth: Survey(stations, point).depth, outages: [] }
  })

  depth = points.map(found => found.depth).min() else panic("a fault has at least one point")
  for edit found in points {
    if found.depth <= max(depth, failures) {
      found.outages = Survey(stations, found.point).smallest_outages()
    }
  }

  Fault { name, depth, points }
}

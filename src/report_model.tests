// What the report should say of a small network, by the plain models. Nothing here calls the code
// that writes it.
import ./model
import ./networks { Finding, Network, fault_name, station_name, written }
import ./study { Study }
import ./units

// The report's sections, each as its lines, with one space between words.
pub fn sections(report_text: Str) -> List<List<Text>> {
  report_text.split_text("\n\n")
    .map(section => section.lines().map(line => line.words().list().join(" ")))
}

pub fn expected_safe_corners(found: Study) -> List<Text> {
  safe = found.regions.get(found.failures) else return []
  header: List<Text> = ["x y"]
  header + safe.corners.map(corner => "{units.write(corner.x)} {units.write(corner.y)}")
}

// What's shown for a point, from its depth on.
fn expected_finding(network: Network, found: Finding, fault_depth: Int) -> Text {
  var text = "{found.depth} {found.standing}"
  if found.depth == 0 {
    text.add(" (already exposed)")
  } else if found.depth == fault_depth or found.standing != "safe" {
    (stations, point) = (model.place_all(network.stations), model.place(found.cell))
    outages = model.listed_outages(stations, point, fault_depth, network.failures)
    text.add(
      " " + outages.map(outage => outage.map(index => station_name(index)).join(", ")).join("\nor ")
    )
  }

  text
}

pub fn expected_fault(network: Network, along: [Finding]) -> List<Text> {
  worst = along.sorted_by(found => found.depth)[0]
  var lines: List<Text> = [
    "Fault {worst.fault}: depth {worst.depth}, {worst.standing}",
    "Point x y Depth Standing Exposed by losing",
  ]
  for found in along {
    (x, y) = written(found.cell)
    row = "{found.number} {x} {y} {expected_finding(network, found, worst.depth)}"
    for line in row.lines() { lines.push(line) }
  }

  lines
}

// A fault's table, in which neighbors share a row if they would show the same.
pub fn expected_stretches(network: Network, along: [Finding]) -> List<Text> {
  fault_depth = along.map(found => found.depth).sorted()[0]
  var lines: List<Text> = ["Points From x From y To x To y Depth Standing Exposed by losing"]
  for alike in along.chunks_by(found => expected_finding(network, found, fault_depth)) {
    (first, last) = (alike[0], alike[alike.size - 1])
    (from, to) = (written(first.cell), written(last.cell))
    numbers = if alike.size == 1 { "{first.number}" } else { "{first.number}-{last.number}" }
    row = "{numbers} {from.0} {from.1} {to.0} {to.1} {expected_finding(network, last, fault_depth)}"
    for line in row.lines() { lines.push(line) }
  }

  lines
}

pub fn expected_ranking(network: Network) -> List<Text> {
  depths = network.findings().map(found => found.depth).sorted()
  points = depths.count(depth => depth == depths[0]).with_noun("fault point", "fault points")
  var lines: List<Text> = [
    "New sites (today the worst depth is {depths[0]}, at {points})",
    "Rank Site x y Worst depth Points at worst Points deepened",
  ]
  for index, site in network.ranking() {
    (x, y) = written(site.cell)
    lines.push("{index + 1} {site.name} {x} {y} {site.worst} {site.at_worst} {site.deepened}")
  }

  lines
}

pub fn expected_steps(network: Network, order: [Size], limit: Int) -> List<Text> {
  noun = if order.size == 1 { "station" } else { "stations" }
  var lines: List<Text> = ["Plan: {order.size} new {noun}, the best of up to {limit}"]
  if not order.is_empty() {
    lines.push("Step Site x y Worst depth Points at worst Points not safe")
  }

  for index, rank in order {
    site = network.ranking()[rank]
    (x, y) = written(site.cell)
    (worst, at_worst, not_safe) = network.case().figures(order[..index + 1])
    lines.push("{index + 1} {site.name} {x} {y} {worst} {at_worst} {not_safe}")
  }

  lines
}

pub fn expected_planned_faults(network: Network, order: [Size]) -> List<Text> {
  var by_fault = Map<Text, List<Int>>()
  for row, depth in network.case().depths(order) {
    by_fault.get_or_insert(fault_name(row), []).push(depth)
  }

  var lines: List<Text> = [
    "Faults with the plan",
    "Fault Depth today Depth Standing Points outside Points at risk",
  ]
  for fault, depths in by_fault {
    today = network.findings().filter(found => found.fault == fault).map(found => found.depth)
    outside = depths.count(depth => depth == 0)
    at_risk = depths.count(depth => 0 < depth <= network.failures)
    standing = if outside > 0 { "outside" } else if at_risk > 0 { "at risk" } else { "safe" }
    lines.push("{fault} {today.sorted()[0]} {depths.sorted()[0]} {standing} {outside} {at_risk}")
  }

  lines
}

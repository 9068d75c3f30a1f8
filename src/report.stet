// Writes a study as text for a terminal.
import unicode { Align }
import ./faults { Fault }
import ./places { Place }
import ./plans { Plan }
import ./regions { Region }
import ./stretches
import ./study { Study }
import ./survey { Outage }
import ./units

pub fn write(study: Study, by_stretches: Bool) -> Text {
  var sections: List<Text> = [
    "{study.headline()}\n",
    regions_section(study),
    safe_ground_section(study),
  ]
  for fault in study.faults { sections.push(fault_section(study, fault, by_stretches)) }
  if not study.sites.is_empty() { sections.push(ranking_section(study)) }
  if study.plan is some(plan) {
    sections.push(plan_section(study, plan))
    sections.push(planned_faults_section(study, plan))
  }

  sections.join("\n")
}

fn regions_section(study: Study) -> Text {
  var rows: List<List<Text>> = [["Depth", "Failures survived", "Area", "Shape"]]
  for region in study.regions {
    rows.push([
      "{region.depth}",
      "{region.depth - 1}",
      units.write_area(region.area()),
      shape(region),
    ])
  }

  section("Nested regions", rows, [:right, :right, :right])
}

fn shape(region: Region) -> Text {
  match region.corners.size {
    1 => "a point"
    2 => "a segment"
    else => "{region.corners.size} corners"
  }
}

fn safe_ground_section(study: Study) -> Text {
  region = study.safe_region() else return "Safe ground: none\n"
  var rows: List<List<Text>> = [["x", "y"]]
  for corner in region.corners { rows.push([units.write(corner.x), units.write(corner.y)]) }
  section("Safe ground: {shape(region)}", rows, [])
}

fn fault_section(study: Study, fault: Fault, by_stretches: Bool) -> Text {
  standing = faults.standing(fault.depth, study.failures)
  title = "Fault {fault.name}: depth {fault.depth}, {standing.label}"
  if by_stretches {
    section(title, stretch_rows(study, fault), [:right, :right, :right, :right, :right, :right])
  } else {
    section(title, point_rows(study, fault), [:right, :right, :right, :right])
  }
}

fn point_rows(study: Study, fault: Fault) -> List<List<Text>> {
  var rows: List<List<Text>> = [["Point", "x", "y", "Depth", "Standing", "Exposed by losing"]]
  for index, along in fault.points {
    location: List<Text> = ["{index + 1}", units.write(along.point.x), units.write(along.point.y)]
    add_finding(edit rows, study, location, along.depth, along.outages)
  }

  rows
}

fn stretch_rows(study: Study, fault: Fault) -> List<List<Text>> {
  var rows: List<List<Text>> = [
    ["Points", "From x", "From y", "To x", "To y", "Depth", "Standing", "Exposed by losing"],
  ]
  for stretch in stretches.gather(fault.points) {
    (first, last) = (stretch.first + 1, stretch.last + 1)
    (from, to) = (fault.points[stretch.first].point, fault.points[stretch.last].point)
    location: List<Text> = [
      if first == last { "{first}" } else { "{first}-{last}" },
      units.write(from.x),
      units.write(from.y),
      units.write(to.x),
      units.write(to.y),
    ]
    add_finding(edit rows, study, location, stretch.depth, stretch.outages)
  }

  rows
}

// Adds a row that starts with the cells of `location`, and one more for each outage after the
// first.
fn add_finding(
  edit rows: List<List<Text>>,
  study: Study,
  location: [Text],
  depth: Size,
  outages: [Outage],
) {
  names = outages.map(outage => outage_names(study.stations, outage))
  cells = location + ["{depth}", faults.standing(depth, study.failures).label]
  rows.push(cells + names.first_items(1))
  for later in 1..names.size {
    rows.push(List.filled(cells.size, "") + ["or {names[later]}"])
  }
}

fn outage_names(stations: [Place], outage: Outage) -> Text {
  if outage.is_empty() { return "(already exposed)" }
  outage.map(index => quote_if_needed(stations[index].name)).join(", ")
}

// Without quotes, a name with a comma would read as two stations.
fn quote_if_needed(name: Str) -> Text {
  if name.has(',') or name.has('"') { `"` + name.replace(`"`, `""`) + `"` } else { name }
}

fn ranking_section(study: Study) -> Text {
  var rows: List<List<Text>> = [
    ["Rank", "Site", "x", "y", "Worst depth", "Points at worst", "Points deepened"],
  ]
  for index, prospect in study.ranking {
    site = study.sites[prospect.site]
    rows.push([
      "{index + 1}",
      site.name,
      units.write(site.point.x),
      units.write(site.point.y),
      "{prospect.worst_depth}",
      "{prospect.points_at_worst}",
      "{prospect.points_deepened}",
    ])
  }

  depths = study.faults.flat_map(fault => fault.points.map(along => along.depth))
  worst = depths.min() else panic("sites are only ranked when there are faults")
  points = depths.count(depth => depth == worst).with_noun("fault point", "fault points")
  title = "New sites (today the worst depth is {worst}, at {points})"
  section(title, rows, [:right, :left, :right, :right, :right, :right, :right])
}

fn plan_section(study: Study, plan: Plan) -> Text {
  stations = plan.steps.size.with_noun("new station", "new stations")
  verdict = if plan.is_best { "the best" } else { "perhaps not the best" }
  title = "Plan: {stations}, {verdict} of up to {plan.limit}"
  if plan.steps.is_empty() { return "{title}\n" }

  var rows: List<List<Text>> = [
    ["Step", "Site", "x", "y", "Worst depth", "Points at worst", "Points not safe"],
  ]
  for index, step in plan.steps {
    site = study.sites[study.ranking[step.site].site]
    rows.push([
      "{index + 1}",
      site.name,
      units.write(site.point.x),
      units.write(site.point.y),
      "{step.outcome.worst_depth}",
      "{step.outcome.points_at_worst}",
      "{step.outcome.points_not_safe}",
    ])
  }

  section(title, rows, [:right, :left, :right, :right, :right, :right, :right])
}

fn planned_faults_section(study: Study, plan: Plan) -> Text {
  var rows: List<List<Text>> = [
    ["Fault", "Depth today", "Depth", "Standing", "Points outside", "Points at risk"],
  ]
  for index, fault in study.faults {
    planned = plan.faults[index]
    rows.push([
      fault.name,
      "{fault.depth}",
      "{planned.depth}",
      faults.standing(planned.depth, study.failures).label,
      "{planned.points_outside}",
      "{planned.points_at_risk}",
    ])
  }

  section("Faults with the plan", rows, [:left, :right, :right, :left, :right, :right])
}

fn section(title: Str, rows: [List<Text>], alignments: [Align]) -> Text {
  var text = "{title}\n"
  for line in unicode.format_table(rows, alignments).lines() { text.add("  {line}\n") }
  text
}

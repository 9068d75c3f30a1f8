// Writes a study as text for a terminal.
import ./faults { Fault }
import ./places { Place }
import ./plans { Plan }
import ./regions { Region }
import ./sections { Entry, Section, left, right }
import ./stretches { Stretch }
import ./study { Study }
import ./survey { Outage }
import ./units
import ./worst { Worst }

pub fn write(study: Study, by_stretches: Bool) -> Text {
  var text = "{study.headline()}\n"
  regions_section(study).add_to(edit text)
  safe_ground_section(study).add_to(edit text)
  for fault in study.faults { fault_section(study, fault, by_stretches).add_to(edit text) }
  if not study.sites.is_empty() { ranking_section(study).add_to(edit text) }
  if study.plan is some(plan) {
    plan_section(study, plan).add_to(edit text)
    planned_faults_section(study, plan).add_to(edit text)
  }

  text
}

fn regions_section(study: Study) -> Section {
  var section = Section("Nested regions")
  for region in study.regions {
    section.add_row([
      right("Depth", "{region.depth}"),
      right("Failures survived", "{region.depth - 1}"),
      right("Area", units.write_area(region.area())),
      left("Shape", shape(region)),
    ])
  }

  section
}

fn shape(region: Region) -> Text {
  match region.corners.size {
    1 => "a point"
    2 => "a segment"
    else => "{region.corners.size} corners"
  }
}

fn safe_ground_section(study: Study) -> Section {
  region = study.safe_region() else return Section("Safe ground: none")
  var section = Section("Safe ground: {shape(region)}")
  for corner in region.corners {
    section.add_row([left("x", units.write(corner.x)), left("y", units.write(corner.y))])
  }

  section
}

fn fault_section(study: Study, fault: Fault, by_stretches: Bool) -> Section {
  standing = faults.standing(fault.depth, study.failures)
  var section = Section("Fault {fault.name}: depth {fault.depth}, {standing.label}")
  if by_stretches {
    for stretch in stretches.gather(fault.points) {
      add_finding(
        edit section,
        study,
        locate_stretch(fault, stretch),
        stretch.depth,
        stretch.outages,
      )
    }
  } else {
    for index, along in fault.points {
      add_finding(edit section, study, locate_point(fault, index), along.depth, along.outages)
    }
  }

  section
}

fn locate_point(fault: Fault, index: Size) -> List<Entry> {
  point = fault.points[index].point
  [
    right("Point", "{index + 1}"),
    right("x", units.write(point.x)),
    right("y", units.write(point.y)),
  ]
}

fn locate_stretch(fault: Fault, stretch: Stretch) -> List<Entry> {
  (first, last) = (stretch.first + 1, stretch.last + 1)
  (from, to) = (fault.points[stretch.first].point, fault.points[stretch.last].point)
  [
    right("Points", if first == last { "{first}" } else { "{first}-{last}" }),
    right("From x", units.write(from.x)),
    right("From y", units.write(from.y)),
    right("To x", units.write(to.x)),
    right("To y", units.write(to.y)),
  ]
}

// Adds a row that starts with `location`, and has a line for each outage.
fn add_finding(
  edit section: Section,
  study: Study,
  take location: List<Entry>,
  depth: Size,
  outages: [Outage],
) {
  first = outages.first().map(outage => outage_names(study.stations, outage))
  section.add_row(
    location + [
      right("Depth", "{depth}"),
      left("Standing", faults.standing(depth, study.failures).label),
      left("Exposed by losing", first else ""),
    ]
  )
  for later in 1..outages.size {
    section.continue_row("or {outage_names(study.stations, outages[later])}")
  }
}

fn outage_names(stations: [Place], outage: Outage) -> Text {
  if outage.is_empty() { return "(already exposed)" }
  outage.map(index => quote_if_needed(stations[index].name)).join(", ")
}

// Without quotes, a name with a comma would read as two stations.
fn quote_if_needed(name: Str) -> Text {
  if name.has(',') or name.has('"') { `"` + name.replace(`"`, `""`) + `"` } else { name }
}

fn ranking_section(study: Study) -> Section {
  today = Worst(study.faults.flat_map(fault => fault.points.map(along => along.depth)))
  points = today.points.with_noun("fault point", "fault points")
  var section = Section("New sites (today the worst depth is {today.depth}, at {points})")
  for index, site in study.sites {
    deepened = right("Points deepened", "{site.points_deepened}")
    section.add_row(site_row(right("Rank", "{index + 1}"), site.place, site.worst, deepened))
  }

  section
}

fn plan_section(study: Study, plan: Plan) -> Section {
  stations = plan.steps.size.with_noun("new station", "new stations")
  verdict = if plan.is_best { "the best" } else { "perhaps not the best" }
  var section = Section("Plan: {stations}, {verdict} of up to {plan.limit}")
  for index, step in plan.steps {
    place = study.sites[step.site].place
    not_safe = right("Points not safe", "{step.outcome.points_not_safe}")
    section.add_row(site_row(right("Step", "{index + 1}"), place, step.outcome.worst, not_safe))
  }

  section
}

// The ranking and the plan differ only in their first and last columns.
fn site_row(take first: Entry, site: Place, once_built: Worst, take last: Entry) -> List<Entry> {
  [
    first,
    left("Site", site.name),
    right("x", units.write(site.point.x)),
    right("y", units.write(site.point.y)),
    right("Worst depth", "{once_built.depth}"),
    right("Points at worst", "{once_built.points}"),
    last,
  ]
}

fn planned_faults_section(study: Study, plan: Plan) -> Section {
  var section = Section("Faults with the plan")
  for index, fault in study.faults {
    planned = plan.faults[index]
    section.add_row([
      left("Fault", fault.name),
      right("Depth today", "{fault.depth}"),
      right("Depth", "{planned.depth}"),
      left("Standing", faults.standing(planned.depth, study.failures).label),
      right("Points outside", "{planned.points_outside}"),
      right("Points at risk", "{planned.points_at_risk}"),
    ])
  }

  section
}

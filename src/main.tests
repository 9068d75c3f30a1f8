// These tests run the real main on a simulated machine.
import server/scenarios {
  CommandResult, check_all_or_nothing, main_host, read_file, run_command, start_command, write_file,
}
import ./model { Cell }
import ./networks { Finding, Network, fault_name, site_name, station_name, written }
import ./runs { Inputs, with_inputs }
import ./sample_files { main_and_coast, small_square }
import ./units

const square_inputs = Inputs { stations: small_square, faults: main_and_coast }

fn refused(message: Str) -> CommandResult {
  CommandResult { exit_code: 2, stderr: "surround: {message}\n" }
}

test "the regions and the safe ground are reported" with scenarios {
  with_inputs(square_inputs, () => {
    expect run_command("stations") == CommandResult {
      stdout: """
        4 stations. Ground of depth 2 or more stays surrounded after any 1 failure.

        Nested regions
          Depth  Failures survived   Area  Shape
              1                  0  16.00  4 corners
              2                  1      0  a point

        Safe ground: a point
          x  y
          2  2

        """,
    }

    expect run_command("stations -k 0").stdout.contains("Safe ground: 4 corners\n")
    expect run_command("stations -k {each(2, 4, 1000)}").stdout.ends_with("Safe ground: none\n")
  })
}

test "each fault is reported with its depths and outages" with scenarios {
  with_inputs(square_inputs, () => {
    expect run_command("stations --faults faults -k 2").stdout.ends_with("""
      Fault Main: depth 1, at risk
        Point    x  y  Depth  Standing  Exposed by losing
            1    2  2      2  at risk   SW, SE
                                        or SW, NW
                                        or SE, NE
                                        or NE, NW
            2  3.5  2      1  at risk   SE
                                        or NE
                                        or SW, NW

      Fault Coast: depth 0, outside
        Point  x  y  Depth  Standing  Exposed by losing
            1  5  2      0  outside   (already exposed)

      """)
  })
}

test "sites are listed best first" with scenarios {
  with_inputs(square_inputs, () => {
    write_file("sites", "name,x,y\nMiddle,2,2\nPier,9,2\n")
    expect run_command("stations --faults faults --sites sites").stdout.ends_with("""
      New sites (today the worst depth is 0, at 1 fault point)
        Rank  Site    x  y  Worst depth  Points at worst  Points deepened
           1  Pier    9  2            1                1                2
           2  Middle  2  2            0                1                1

      """)
  })
}

test "the map is saved, and the report is the same" with scenarios {
  with_inputs(square_inputs, () => {
    expect run_command("stations --map out.svg") == run_command("stations")
    expect read_file("out.svg") is some(image)
      and image.starts_with("<svg ")
      and image.ends_with("</svg>\n")
  })
}

test "whatever fails, the map is the old one or the new one" with scenarios {
  with_inputs(square_inputs, () => {
    write_file("out.svg", "the old map")
    check_all_or_nothing("stations --map out.svg")
  })
}

test "the map never replaces an input" with scenarios {
  with_inputs(square_inputs, () => {
    write_file("sites", small_square)
    input = each("stations", "faults", "sites")
    before = read_file("{input}")
    expect run_command("stations --faults faults --sites sites --map ./{input}")
      == refused("--map would overwrite the input {input}")
    expect read_file("{input}") == before
  })
}

test "a map that can't be saved ends the tool with 3" with scenarios {
  with_inputs(square_inputs, () => {
    expect run_command("stations --map nowhere/out.svg") == CommandResult {
      exit_code: 3,
      stderr: "surround: couldn't save the map: nowhere/out.svg: no such file or folder\n",
    }
  })
}

test "whichever file is out of reach, the exit code says if it's an input or the map"
    with scenarios {
  with_inputs(square_inputs, () => {
    write_file("sites", small_square)
    write_file("out.svg", "the old map")
    file = each("stations", "faults", "sites", "out.svg")
    main_host().edit_disk(disk => { disk.denied = [file] })
    output = run_command("stations --faults faults --sites sites --map out.svg")
    expect output.exit_code == if file == "out.svg" { 3 } else { 2 }
    expect output.stdout == "" and output.stderr.contains("{file}: ")
  })
}

test "a name with a comma can't be taken for two stations" with scenarios {
  with_inputs(square_inputs, () => {
    write_file("stations", "name,x,y\n\"Bay, north\",2,2\nHill,2,2\n")
    expect run_command("stations --faults faults -k 2").stdout.contains(`"Bay, north", Hill`)
  })
}

test "bad input is refused, with its file and line" with scenarios {
  with_inputs(square_inputs, () => {
    expect run_command("nowhere") == refused("nowhere: no such file or folder")
    expect run_command("faults") == refused("faults: line 3: line 2 already has this name")
    write_file("faults", "name,x,y\nMain,2,north\n")
    expect run_command("stations --faults faults") == refused(
      "faults: line 2: y must be a number from -1e9 to 1e9, with at most 9 decimal places"
    )
  })
}

test "a bad command line is refused" with scenarios {
  with_inputs(square_inputs, () => {
    for arguments in [
      "",
      "stations -k -1",
      "stations -k 1.5",
      "stations --sites stations",
      "stations --faults faults --faults faults",
    ] {
      expect run_command(arguments) is CommandResult { exit_code: 2, stdout: "", .. }
    }

    expect run_command("--help").stdout.contains("usage")
  })
}

test "--build needs sites, and a whole number of at least 1" with scenarios {
  with_inputs(square_inputs, () => {
    without_sites = run_command("stations --faults faults --build 2")
    expect without_sites is CommandResult { exit_code: 2, stdout: "", .. }
    expect without_sites.stderr.contains("--build needs --sites")

    for limit in ["0", "-1", "1.5", "many", "", "1 --build 1"] {
      output = run_command("stations --faults faults --sites stations --build {limit}")
      expect output is CommandResult { exit_code: 2, stdout: "", .. }
      expect output.stderr.lines()[0].contains("--build")
    }
  })
}

test "--stretches needs faults, takes no value and is given only once" with scenarios {
  with_inputs(square_inputs, () => {
    without_faults = run_command("stations --stretches")
    expect without_faults is CommandResult { exit_code: 2, stdout: "", .. }
    expect without_faults.stderr.contains("--stretches needs --faults")

    for option in ["--stretches 2", "--stretches=2", "--stretches=true"] {
      expect run_command("stations --faults faults {option}")
        is CommandResult { exit_code: 2, stdout: "", .. }
    }

    expect run_command("stations --stretches --faults faults --stretches")
      == refused("--stretches was given twice (see --help)")
  })
}

test "a reader that goes away ends the tool with 141" with scenarios {
  with_inputs(square_inputs, () => {
    process = start_command("stations")
    process.close_output()
    expect process.wait_for_exit(1m) == 141
  })
}

fn write_places(file: Str, cells: [Cell], name: fn(Int) -> Text) {
  var text = "name,x,y\n"
  for index, cell in cells {
    text.add("{name(index)},{written(cell).0},{written(cell).1}\n")
  }

  write_file("{file}", text)
}

fn write_network(network: Network) {
  write_places("stations", network.stations, station_name)
  write_places("faults", network.fault_points, fault_name)
  write_places("sites", network.sites, site_name)
}

// The report's sections, each as its lines, with one space between words.
fn sections(report_text: Str) -> List<List<Text>> {
  report_text.split_text("\n\n")
    .map(section => section.lines().map(line => line.words().list().join(" ")))
}

// What's shown for a point, from its depth on.
fn expected_finding(network: Network, found: Finding, fault_depth: Int) -> Text {
  var text = "{found.depth} {found.standing}"
  if found.depth == 0 {
    text.add(" (already exposed)")
  } else if found.depth == fault_depth or found.standing != "safe" {
    (stations, point) = (model.place_all(network.stations), model.place(found.cell))
    outages = model.listed_outages(stations, point, fault_depth, network.failures)
    text.add(
      " " + outages.map(outage => outage.map(index => station_name(index)).join(", ")).join("\nor ")
    )
  }

  text
}

fn expected_fault(network: Network, along: [Finding]) -> List<Text> {
  worst = along.sorted_by(found => found.depth)[0]
  var lines: List<Text> = [
    "Fault {worst.fault}: depth {worst.depth}, {worst.standing}",
    "Point x y Depth Standing Exposed by losing",
  ]
  for found in along {
    (x, y) = written(found.cell)
    row = "{found.number} {x} {y} {expected_finding(network, found, worst.depth)}"
    for line in row.lines() { lines.push(line) }
  }

  lines
}

fn expected_ranking(network: Network) -> List<Text> {
  depths = network.findings().map(found => found.depth).sorted()
  points = depths.count(depth => depth == depths[0]).with_noun("fault point", "fault points")
  var lines: List<Text> = [
    "New sites (today the worst depth is {depths[0]}, at {points})",
    "Rank Site x y Worst depth Points at worst Points deepened",
  ]
  for index, choice in network.choices() {
    (x, y) = written(choice.cell)
    lines.push(
      "{index + 1} {choice.site} {x} {y} {choice.worst} {choice.at_worst} {choice.deepened}"
    )
  }

  lines
}

fn expected_safe_corners(found: Study) -> List<Text> {
  safe = found.regions.get(found.failures) else return []
  header: List<Text> = ["x y"]
  header + safe.corners.map(corner => "{units.write(corner.x)} {units.write(corner.y)}")
}

test "from the files to the report and the map, a run matches a plain model" (network: Network)
    with scenarios {
  with_inputs(square_inputs, () => {
    write_network(network)
    output =
      run_command("stations --faults faults --sites sites -k {network.failures} --map out.svg")
    expect output is CommandResult { exit_code: 0, stderr: "", .. }

    printed = sections(output.stdout)
    expect printed[2][1..] == expected_safe_corners(network.study())
    expect printed[3..]
      == network.findings()
          .group_by(found => found.fault)
          .map((_, along) => expected_fault(network, along))
        + [expected_ranking(network)]
    expect read_file("out.svg") == map.draw(network.study())
  })
}

fn expected_steps(network: Network, order: [Size], limit: Int) -> List<Text> {
  noun = if order.size == 1 { "station" } else { "stations" }
  var lines: List<Text> = ["Plan: {order.size} new {noun}, the best of up to {limit}"]
  if not order.is_empty() {
    lines.push("Step Site x y Worst depth Points at worst Points not safe")
  }

  for index, rank in order {
    choice = network.choices()[rank]
    (x, y) = written(choice.cell)
    (worst, at_worst, not_safe) = network.case().figures(order[..index + 1])
    lines.push("{index + 1} {choice.site} {x} {y} {worst} {at_worst} {not_safe}")
  }

  lines
}

fn expected_planned_faults(network: Network, order: [Size]) -> List<Text> {
  var by_fault = Map<Text, List<Int>>()
  for row, depth in network.case().depths(order) {
    by_fault.get_or_insert(fault_name(row), []).push(depth)
  }

  var lines: List<Text> = [
    "Faults with the plan",
    "Fault Depth today Depth Standing Points outside Points at risk",
  ]
  for fault, depths in by_fault {
    today = network.findings().filter(found => found.fault == fault).map(found => found.depth)
    outside = depths.count(depth => depth == 0)
    at_risk = depths.count(depth => 0 < depth <= network.failures)
    standing = if outside > 0 { "outside" } else if at_risk > 0 { "at risk" } else { "safe" }
    lines.push("{fault} {today.sorted()[0]} {depths.sorted()[0]} {standing} {outside} {at_risk}")
  }

  lines
}

test "--build adds the plain planner's plan to the end of today's report" (network: Network)
    with scenarios {
  with_inputs(square_inputs, () => {
    write_network(network)
    arguments = "stations --faults faults --sites sites -k {network.failures}"
    limit = each(1, 2, 1000)
    output = run_command("{arguments} --build {limit}")
    expect output is CommandResult { exit_code: 0, stderr: "", .. }

    (order, _) = network.case().plan(limit)
    expect output.stdout.strip_prefix(run_command(arguments).stdout + "\n") is some(added)
      and sections(added)
        == [expected_steps(network, order, limit), expected_planned_faults(network, order)]
  })
}

// A fault's table, in which neighbors share a row if they would show the same.
fn expected_stretches(network: Network, along: [Finding]) -> List<Text> {
  fault_depth = along.map(found => found.depth).sorted()[0]
  var lines: List<Text> = ["Points From x From y To x To y Depth Standing Exposed by losing"]
  for alike in along.chunks_by(found => expected_finding(network, found, fault_depth)) {
    (first, last) = (alike[0], alike[alike.size - 1])
    (from, to) = (written(first.cell), written(last.cell))
    numbers = if alike.size == 1 { "{first.number}" } else { "{first.number}-{last.number}" }
    row = "{numbers} {from.0} {from.1} {to.0} {to.1} {expected_finding(network, last, fault_depth)}"
    for line in row.lines() { lines.push(line) }
  }

  lines
}

test "--stretches gives a plain model's tables, and changes nothing else" (network: Network)
    with scenarios {
  with_inputs(square_inputs, () => {
    write_network(network)
    arguments = "stations --faults faults --sites sites -k {network.failures} --build 2"
    by_points = run_command("{arguments} --map points.svg").stdout.split_text("\n\n").list()
    output = run_command("{arguments} --map stretches.svg --stretches")
    expect output is CommandResult { exit_code: 0, stderr: "", .. }

    by_stretches = output.stdout.split_text("\n\n").list()
    tables = network.findings()
      .group_by(found => found.fault)
      .map((_, along) => expected_stretches(network, along))
    for index, table_lines in tables {
      expect by_stretches[3 + index].lines()[0] == by_points[3 + index].lines()[0]
      expect sections(output.stdout)[3 + index][1..] == table_lines
    }

    expect by_stretches[..3] == by_points[..3]
    expect by_stretches[3 + tables.size..] == by_points[3 + tables.size..]
    expect read_file("stretches.svg") is some(image) and read_file("points.svg") == image
  })
}

// The plan that --build adds to the report.
import server/scenarios { CommandResult }
import ./networks { Network }
import ./report_model { sections }
import ./runs { Inputs, with_inputs }
import ./sample_files { example }

const square = "name,x,y\nSW,0,0\nSE,10,0\nNE,10,10\nNW,0,10\n"

fn ring(count: Size, radius: F64) -> Text {
  rows = List.filled_by(count, i => {
    "P{i},{(radius * F64(i).cos()).to_fixed(3)},{(radius * F64(i).sin()).to_fixed(3)}"
  })

  "name,x,y\n" + rows.join("\n")
}

// Expects today's report, and then the plan.
fn expect_plan(inputs: Inputs, failures: Int, build: Int, expected: Str) {
  with_inputs(inputs, () => {
    today = inputs.run("--failures {failures}").stdout
    expect inputs.run("--failures {failures} --build {build}")
      == CommandResult { stdout: "{today}\n{expected}" }
  })
}

test "the example's plan has three stations" with scenarios {
  expect_plan(example, failures: 2, build: 3, expected: """
    Plan: 3 new stations, the best of up to 3
      Step  Site          x   y  Worst depth  Points at worst  Points not safe
         1  Lighthouse  128  46            1                3                7
         2  Quarry       -5  70            1                1                7
         3  Island      135  10            1                1                5

    Faults with the plan
      Fault  Depth today  Depth  Standing  Points outside  Points at risk
      Basin            2      2  at risk                0               1
      Ridge            1      2  at risk                0               3
      Coast            0      1  at risk                0               1

    """)
}

test "two sites that only help together beat the best single site" with scenarios {
  faults = "name,x,y\nShelf,14,1\nShelf,14,5\nShelf,14,9\n"
  sites = "name,x,y\nPier,16,5\nNorthCape,15,20\nSouthCape,15,-10\nTown,5,5\n"
  expect_plan(Inputs { stations: square, faults, sites }, failures: 1, build: 2, expected: """
    Plan: 2 new stations, the best of up to 2
      Step  Site        x    y  Worst depth  Points at worst  Points not safe
         1  NorthCape  15   20            0                3                3
         2  SouthCape  15  -10            1                3                3

    Faults with the plan
      Fault  Depth today  Depth  Standing  Points outside  Points at risk
      Shelf            0      1  at risk                0               3

    """)
}

test "an empty plan has no table of steps" with scenarios {
  faults = "name,x,y\nFar,40,5\nMid,5,5\n"
  sites = "name,x,y\nPier,16,5\nTown,5,5\n"
  expect_plan(Inputs { stations: square, faults, sites }, failures: 1, build: 2, expected: """
    Plan: 0 new stations, the best of up to 2

    Faults with the plan
      Fault  Depth today  Depth  Standing  Points outside  Points at risk
      Far              0      0  outside                1               0
      Mid              2      2  safe                   0               0

    """)
}

test "there may be fewer sites than the limit, and twins are separate" with scenarios {
  faults = "name,x,y\nShelf,14,5\n"
  sites = "name,x,y\nTown,5,5\nPierB,16,5\nPierA,16,5\nRock,14,5\n"
  expect_plan(Inputs { stations: square, faults, sites }, failures: 2, build: 9, expected: """
    Plan: 3 new stations, the best of up to 9
      Step  Site    x  y  Worst depth  Points at worst  Points not safe
         1  PierB  16  5            1                1                1
         2  PierA  16  5            2                1                1
         3  Rock   14  5            3                1                0

    Faults with the plan
      Fault  Depth today  Depth  Standing  Points outside  Points at risk
      Shelf            0      3  safe                   0               0

    """)
}

test "a plan of one goes by the points that aren't safe before the ranking" with scenarios {
  stations = "name,x,y\nSW,0,0\nSE,10,0\nNE,10,10\nNW,0,10\nW,-2,5\nS,5,-2\nC,4,4\n"
  faults = "name,x,y\nA,40,5\nB,4,2\nB,5,2\nB,4,1\nB,1,9\n"
  sites = "name,x,y\nFarm,1,8\nMill,13,-4\nDam,-5,10\n"
  expect_plan(Inputs { stations, faults, sites }, failures: 1, build: 1, expected: """
    Plan: 1 new station, the best of up to 1
      Step  Site   x   y  Worst depth  Points at worst  Points not safe
         1  Dam   -5  10            0                1                1

    Faults with the plan
      Fault  Depth today  Depth  Standing  Points outside  Points at risk
      A                0      0  outside                1               0
      B                1      2  safe                   0               0

    """)
}

test "past a million sets, the plan is perhaps not the best" with scenarios {
  faults = """
    name,x,y
    East,17,1
    East,17,9
    North,1,17
    North,9,17
    West,-7,1
    West,-7,9
    South,5,-7

    """
  sites = """
    name,x,y G1,12,14 G2,-10,4 G3,20,19 G4,13,7 G5,18,10 G6,1,20 G7,-4,6 G8,-4,-6 G9,4,22
    G10,-3,7 G11,-6,-8 G12,9,18 G13,-6,10 G14,15,8 G15,1,18 G16,16,21 G17,4,-9 G18,-12,-7
    G19,13,-12 G20,19,9 G21,3,8 G22,-8,0 G23,2,3 G24,-3,22 G25,16,-7 G26,-7,8 G27,20,19 G28,-6,7
    G29,6,-5 G30,9,22 G31,1,6 G32,16,-7 G33,12,8 G34,3,6 G35,-1,0 G36,-1,-10 G37,4,18 G38,-8,-7
    G39,-4,-3 G40,-10,-7 G41,22,13 G42,21,5 G43,21,3 G44,1,14 G45,5,16 G46,19,10 G47,-7,8
    G48,-5,19 G49,9,0 G50,3,-11 G51,5,-5 G52,2,11 G53,-2,9 G54,15,-9 G55,-6,-3 G56,2,-10
    G57,22,-8 G58,-11,-5 G59,0,-5 G60,13,-7 G61,11,-5 G62,-10,-11 G63,0,-1 G64,-5,18 G65,1,-9
    G66,-11,22 G67,15,-6 G68,4,-8 G69,2,-8 G70,7,10 G71,15,-1
    """.words()
    .list()
    .join("\n")
  expect_plan(Inputs { stations: square, faults, sites }, failures: 1, build: 4, expected: """
    Plan: 4 new stations, perhaps not the best of up to 4
      Step  Site    x    y  Worst depth  Points at worst  Points not safe
         1  G24    -3   22            0                6                7
         2  G41    22   13            0                4                7
         3  G18   -12   -7            0                2                7
         4  G19    13  -12            1                7                7

    Faults with the plan
      Fault  Depth today  Depth  Standing  Points outside  Points at risk
      East             0      1  at risk                0               2
      North            0      1  at risk                0               2
      West             0      1  at risk                0               2
      South            0      1  at risk                0               1

    """)
}

test "a plan for a ring of stations leaves out the one site that adds nothing" with scenarios {
  faults = "name,x,y\n" + List.filled_by(10, i => "F,{20 * i - 100},30").join("\n")
  inputs = Inputs { stations: ring(13, 1000.0), faults, sites: ring(8, 1500.0) }
  expect_plan(inputs, failures: 1, build: 8, expected: """
    Plan: 7 new stations, the best of up to 8
      Step  Site          x          y  Worst depth  Points at worst  Points not safe
         1  P2      -624.22   1363.946            5                1                0
         2  P0         1500          0            6               10                0
         3  P5      425.493  -1438.386            6                2                0
         4  P3    -1484.989     211.68            7               10                0
         5  P6     1440.255   -419.123            7                2                0
         6  P1      810.453   1262.206            7                2                0
         7  P4     -980.465  -1135.204            8                2                0

    Faults with the plan
      Fault  Depth today  Depth  Standing  Points outside  Points at risk
      F                5      8  safe                   0               0

    """)
}

test "--build adds the plain planner's plan to the end of today's report" (network: Network)
    with scenarios {
  inputs = Inputs.of(network)
  with_inputs(inputs, () => {
    options = "-k {network.failures}"
    limit = each(1, 2, 1000)
    output = inputs.run("{options} --build {limit}")
    expect output is CommandResult { exit_code: 0, stderr: "", .. }

    (order, _) = network.case().plan(limit)
    expect output.stdout.strip_prefix(inputs.run(options).stdout + "\n") is some(added)
      and sections(added) == [
        report_model.expected_steps(network, order, limit),
        report_model.expected_planned_faults(network, order),
      ]
  })
}

// The faults' tables with --stretches.
import server/scenarios { CommandResult, read_file }
import ./networks { Network }
import ./report_model { sections }
import ./runs { Inputs, with_inputs }
import ./sample_files { example_stations }

const example_coast: Str = embed "../example/coast.csv"
const wide_square = "name,x,y\nSW,0,0\nSE,20,0\nNE,20,20\nNW,0,20\n"
const hexagon = "name,x,y\nA,0,0\nB,400,-100\nC,800,0\nD,800,400\nE,400,500\nF,0,400\n"

// Expects the report to start as it does without --stretches, and go on from its first fault as
// given.
fn expect_stretches(inputs: Inputs, options: Str, expected: Str) {
  with_inputs(inputs, () => {
    by_points = inputs.run(options).stdout
    (start, _) = by_points.cut_text("Fault ")
    expect inputs.run("{options} --stretches") == CommandResult { stdout: "{start}{expected}" }
  })
}

test "the example's coast has three stretches" with scenarios {
  expect_stretches(
    Inputs { stations: example_stations, faults: example_coast },
    "--failures 2",
    """
      Fault Coast: depth 0, outside
        Points  From x  From y  To x  To y  Depth  Standing  Exposed by losing
           1-3      86      23    90    25      1  at risk   DUN
                                                             or BRK, CDR
             4     102      44   102    44      1  at risk   DUN
                                                             or ELK
           5-6     116      54   120    60      0  outside   (already exposed)

      """,
  )
}

test "a stretch's outages are printed once" with scenarios {
  faults = """
    name,x,y
    Coast,86,23
    Coast,88,24
    Coast,90,25
    Coast,104,24
    Coast,112,26
    Coast,120,30

    """
  expect_stretches(
    Inputs { stations: example_stations, faults },
    "--failures 2",
    """
      Fault Coast: depth 0, outside
        Points  From x  From y  To x  To y  Depth  Standing  Exposed by losing
           1-3      86      23    90    25      1  at risk   DUN
                                                             or BRK, CDR
           4-6     104      24   120    30      0  outside   (already exposed)

      """,
  )
}

test "a safe fault's shallowest stretch lists its smallest outages" with scenarios {
  faults = "name,x,y\nBasin,41,29\nBasin,42,30\nBasin,52,44\nBasin,54,45\nBasin,66,54\n"
  expect_stretches(
    Inputs { stations: example_stations, faults },
    "--failures 1",
    """
      Fault Basin: depth 2, safe
        Points  From x  From y  To x  To y  Depth  Standing  Exposed by losing
           1-2      41      29    42    30      2  safe      ALD, BRK
             3      52      44    52    44      4  safe
             4      54      45    54    45      5  safe
             5      66      54    66    54      4  safe

      """,
  )
}

test "with no failures, a safe stretch of a fault that's outside lists no outages" with scenarios {
  faults = "name,x,y\nSouth,9,2\nSouth,10,3\nSouth,11,2\nSouth,12,-1\nSouth,13,-2\n"
  expect_stretches(
    Inputs { stations: wide_square, faults },
    "--failures 0",
    """
      Fault South: depth 0, outside
        Points  From x  From y  To x  To y  Depth  Standing  Exposed by losing
           1-3       9       2    11     2      1  safe
           4-5      12      -1    13    -2      0  outside   (already exposed)

      """,
  )
}

test "a stretch ends where its outages change, though its depth doesn't" with scenarios {
  faults = "name,x,y\nCoast,86,23\nCoast,88,24\nCoast,102,44\n"
  expect_stretches(
    Inputs { stations: example_stations, faults },
    "--failures 2",
    """
      Fault Coast: depth 1, at risk
        Points  From x  From y  To x  To y  Depth  Standing  Exposed by losing
           1-2      86      23    88    24      1  at risk   DUN
                                                             or BRK, CDR
             3     102      44   102    44      1  at risk   DUN
                                                             or ELK

      """,
  )
}

test "a fault of one depth has a stretch for each run of the same outages" with scenarios {
  faults = "name,x,y\nRim,50,200\nRim,100,200\nRim,400,450\nRim,700,200\nRim,750,200\n"
  expect_stretches(
    Inputs { stations: hexagon, faults },
    "--failures 1",
    """
      Fault Rim: depth 1, at risk
        Points  From x  From y  To x  To y  Depth  Standing  Exposed by losing
           1-2      50     200   100   200      1  at risk   A
                                                             or F
             3     400     450   400   450      1  at risk   E
           4-5     700     200   750   200      1  at risk   C
                                                             or D

      """,
  )
}

test "stretches that are alike stay apart if another lies between them" with scenarios {
  faults = """
    name,x,y
    Across,-6,10
    Across,-3,10
    Across,2,10
    Across,5,10
    Across,10,10
    Across,14,10
    Across,16,10
    Across,18,10
    Across,20,10
    Across,23,10
    Across,26,10
    Across,29,10

    """
  expect_stretches(
    Inputs { stations: wide_square, faults },
    "--failures 1",
    """
      Fault Across: depth 0, outside
        Points  From x  From y  To x  To y  Depth  Standing  Exposed by losing
           1-2      -6      10    -3    10      0  outside   (already exposed)
           3-4       2      10     5    10      1  at risk   SW
                                                             or NW
             5      10      10    10    10      2  safe
           6-9      14      10    20    10      1  at risk   SE
                                                             or NE
         10-12      23      10    29    10      0  outside   (already exposed)

      """,
  )
}

test "a finely digitized fault has few stretches" with scenarios {
  faults = "name,x,y\n" + List.filled_by(1001, i => "Main,{i - 100},200").join("\n")
  expect_stretches(
    Inputs { stations: hexagon, faults },
    "--failures 1",
    """
      Fault Main: depth 0, outside
          Points  From x  From y  To x  To y  Depth  Standing  Exposed by losing
           1-100    -100     200    -1   200      0  outside   (already exposed)
         101-260       0     200   159   200      1  at risk   A
                                                               or F
         261-500     160     200   399   200      2  safe
             501     400     200   400   200      3  safe
         502-741     401     200   640   200      2  safe
         742-901     641     200   800   200      1  at risk   C
                                                               or D
        902-1001     801     200   900   200      0  outside   (already exposed)

      """,
  )
}

test "a fault can start deep among stations and end outside" with scenarios {
  faults = "name,x,y\nLong,400,200\nLong,700,200\nLong,900,200\n"
  expect_stretches(
    Inputs { stations: "{hexagon}G,385,185\nH,415,185\nI,415,215\nJ,385,215\n", faults },
    "--failures 1",
    """
      Fault Long: depth 0, outside
        Points  From x  From y  To x  To y  Depth  Standing  Exposed by losing
             1     400     200   400   200      5  safe
             2     700     200   700   200      1  at risk   C
                                                             or D
             3     900     200   900   200      0  outside   (already exposed)

      """,
  )
}

test "a stretch may repeat a position, or end where it began" with scenarios {
  stations = "name,x,y\n\"Hill, north\",0,10\nTWIN1,10,0\nTWIN2,10,0\nWEST,0,0\n"
  faults = """
    name,x,y
    Inner,1.5,2.25
    Inner,1.5,2.25
    Inner,3,3.125
    Inner,8.5,8.5
    Loop,2,2
    Loop,3,2
    Loop,2,3
    Loop,2,2

    """
  expect_stretches(
    Inputs { stations, faults },
    "--failures 2",
    """
      Fault Inner: depth 0, outside
        Points  From x  From y  To x   To y  Depth  Standing  Exposed by losing
           1-3     1.5    2.25     3  3.125      1  at risk   "Hill, north"
                                                              or WEST
                                                              or TWIN1, TWIN2
             4     8.5     8.5   8.5    8.5      0  outside   (already exposed)

      Fault Loop: depth 1, at risk
        Points  From x  From y  To x  To y  Depth  Standing  Exposed by losing
           1-4       2       2     2     2      1  at risk   "Hill, north"
                                                             or WEST
                                                             or TWIN1, TWIN2

      """,
  )
}

test "a stretch passes over other faults' rows, and never joins two faults" with scenarios {
  faults = """
    name,x,y
    West,2,9
    South,9,2
    West,3,10
    South,10,3
    West,-1,12
    Lone,30,30
    South,11,2
    West,-4,14

    """
  expect_stretches(
    Inputs { stations: wide_square, faults },
    "--failures 1",
    """
      Fault West: depth 0, outside
        Points  From x  From y  To x  To y  Depth  Standing  Exposed by losing
           1-2       2       9     3    10      1  at risk   SW
                                                             or NW
           3-4      -1      12    -4    14      0  outside   (already exposed)

      Fault South: depth 1, at risk
        Points  From x  From y  To x  To y  Depth  Standing  Exposed by losing
           1-3       9       2    11     2      1  at risk   SW
                                                             or SE

      Fault Lone: depth 0, outside
        Points  From x  From y  To x  To y  Depth  Standing  Exposed by losing
             1      30      30    30    30      0  outside   (already exposed)

      """,
  )
}

test "faults that start at one junction each report it" with scenarios {
  faults = "name,x,y\nWest,400,200\nWest,250,200\nWest,-100,200\nEast,400,200\nEast,550,200\n"
  expect_stretches(
    Inputs { stations: hexagon, faults },
    "--failures 1",
    """
      Fault West: depth 0, outside
        Points  From x  From y  To x  To y  Depth  Standing  Exposed by losing
             1     400     200   400   200      3  safe
             2     250     200   250   200      2  safe
             3    -100     200  -100   200      0  outside   (already exposed)

      Fault East: depth 2, safe
        Points  From x  From y  To x  To y  Depth  Standing  Exposed by losing
             1     400     200   400   200      3  safe
             2     550     200   550   200      2  safe      B, C
                                                             or C, D
                                                             or D, E

      """,
  )
}

test "with stretches, the ranking and the plan still count points" with scenarios {
  faults = "name,x,y\nEast,15,10\nEast,17,10\nEast,22,10\nEast,24,10\nEast,26,10\n"
  sites = "name,x,y\nCape,30,10\nPier,23,10\nFarm,-5,10\n"
  expect_stretches(
    Inputs { stations: wide_square, faults, sites },
    "--failures 1 --build 2",
    """
      Fault East: depth 0, outside
        Points  From x  From y  To x  To y  Depth  Standing  Exposed by losing
           1-2      15      10    17    10      1  at risk   SE
                                                             or NE
           3-5      22      10    26    10      0  outside   (already exposed)

      New sites (today the worst depth is 0, at 3 fault points)
        Rank  Site   x   y  Worst depth  Points at worst  Points deepened
           1  Cape  30  10            1                3                5
           2  Pier  23  10            0                2                3
           3  Farm  -5  10            0                3                0

      Plan: 2 new stations, the best of up to 2
        Step  Site   x   y  Worst depth  Points at worst  Points not safe
           1  Cape  30  10            1                3                3
           2  Pier  23  10            1                2                2

      Faults with the plan
        Fault  Depth today  Depth  Standing  Points outside  Points at risk
        East             0      1  at risk                0               2

      """,
  )
}

test "--stretches gives a plain model's tables, and changes nothing else" (network: Network)
    with scenarios {
  inputs = Inputs.of(network)
  with_inputs(inputs, () => {
    options = "-k {network.failures} --build 2"
    by_points = inputs.run("{options} --map points.svg").stdout.split_text("\n\n").list()
    output = inputs.run("{options} --map stretches.svg --stretches")
    expect output is CommandResult { exit_code: 0, stderr: "", .. }

    by_stretches = output.stdout.split_text("\n\n").list()
    tables = network.findings()
      .group_by(found => found.fault)
      .map((_, along) => report_model.expected_stretches(network, along))
    for index, table_lines in tables {
      expect by_stretches[3 + index].lines()[0] == by_points[3 + index].lines()[0]
      expect sections(output.stdout)[3 + index][1..] == table_lines
    }

    expect by_stretches[..3] == by_points[..3]
    expect by_stretches[3 + tables.size..] == by_points[3 + tables.size..]
    expect read_file("stretches.svg") is some(image) and read_file("points.svg") == image
  })
}

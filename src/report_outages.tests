// The faults' tables of points: which outages are listed, in what order, and how they're written.
import server/scenarios
import ./runs { Inputs, expect_report, with_inputs }
import ./sample_files { example, example_stations, main_and_coast, small_square }

const coast_and_basin = "name,x,y\nCoast,88,24\nBasin,42,30\nBasin,52,44\n"
const around_mid = "name,x,y\nE1,10,0\nN1,0,10\nW,-10,-10\nN2,0,10\nE2,10,0\nMID,0,0\n"
const under_and_near = "name,x,y\nUnder,0,0\nNear,1,1\n"

test "each fault is reported with its depths and outages" with scenarios {
  inputs = Inputs { stations: small_square, faults: main_and_coast }
  with_inputs(inputs, () => {
    expect inputs.run("-k 2").stdout.ends_with("""
      Fault Main: depth 1, at risk
        Point    x  y  Depth  Standing  Exposed by losing
            1    2  2      2  at risk   SW, SE
                                        or SW, NW
                                        or SE, NE
                                        or NE, NW
            2  3.5  2      1  at risk   SE
                                        or NE
                                        or SW, NW

      Fault Coast: depth 0, outside
        Point  x  y  Depth  Standing  Exposed by losing
            1  5  2      0  outside   (already exposed)

      """)
  })
}

test "the example lists BRK and CDR after DUN" with scenarios {
  expect_report(
    example,
    "--failures 2",
    """
      14 stations. Ground of depth 3 or more stays surrounded after any 2 failures.

      Nested regions
        Depth  Failures survived   Area  Shape
            1                  0  6,725  8 corners
            2                  1  3,863  8 corners
            3                  2  1,388  10 corners
            4                  3  1,003  8 corners
            5                  4  179.2  6 corners
            6                  5  3.075  3 corners

      Safe ground: 10 corners
        x             y
        55.307692308  24.769230769
        64.15         25.7
        84.459459459  43.108108108
        85            45
        85            53.636363636
        71.79245283   69.245283019
        62.777777778  70.24691358
        62.5          70
        35            45
        55            25

      Fault Basin: depth 2, at risk
        Point   x   y  Depth  Standing  Exposed by losing
            1  42  30      2  at risk   ALD, BRK
            2  52  44      4  safe
            3  66  54      4  safe
            4  76  68      2  at risk   ELK, FOX

      Fault Ridge: depth 1, at risk
        Point   x   y  Depth  Standing  Exposed by losing
            1  20  54      1  at risk   ALD
                                        or HAW
            2  28  64      1  at risk   HAW
            3  44  78      2  at risk   ALD, HAW
                                        or FOX, GAP
                                        or GAP, HAW

      Fault Coast: depth 0, outside
        Point    x   y  Depth  Standing  Exposed by losing
            1   88  24      1  at risk   DUN
                                         or BRK, CDR
            2  102  44      1  at risk   DUN
                                         or ELK
            3  116  54      0  outside   (already exposed)

      New sites (today the worst depth is 0, at 1 fault point)
        Rank  Site          x    y  Worst depth  Points at worst  Points deepened
           1  Lighthouse  128   46            1                3                4
           2  Quarry       -5   70            0                1                3
           3  Island      135   10            0                1                3
           4  Summit       30  105            0                1                3
           5  Airfield     70   32            0                1                0

      """,
  )
}

test "no outage is listed beyond the failures, but for a safe fault's smallest" with scenarios {
  expect_report(
    Inputs { stations: example_stations, faults: coast_and_basin },
    "--failures 1",
    """
      14 stations. Ground of depth 2 or more stays surrounded after any 1 failure.

      Nested regions
        Depth  Failures survived   Area  Shape
            1                  0  6,725  8 corners
            2                  1  3,863  8 corners
            3                  2  1,388  10 corners
            4                  3  1,003  8 corners
            5                  4  179.2  6 corners
            6                  5  3.075  3 corners

      Safe ground: 8 corners
        x             y
        59.285714286  12.417582418
        82.12962963   21.203703704
        99.0625       47.8125
        90            75
        67.894736842  86.052631579
        42.046783626  80.087719298
        26.744186047  51.395348837
        36.896551724  15.862068966

      Fault Coast: depth 1, at risk
        Point   x   y  Depth  Standing  Exposed by losing
            1  88  24      1  at risk   DUN

      Fault Basin: depth 2, safe
        Point   x   y  Depth  Standing  Exposed by losing
            1  42  30      2  safe      ALD, BRK
            2  52  44      4  safe

      """,
  )
}

test "an outage with a station to spare isn't listed" with scenarios {
  expect_report(
    Inputs { stations: example_stations, faults: coast_and_basin },
    "--failures 3",
    """
      14 stations. Ground of depth 4 or more stays surrounded after any 3 failures.

      Nested regions
        Depth  Failures survived   Area  Shape
            1                  0  6,725  8 corners
            2                  1  3,863  8 corners
            3                  2  1,388  10 corners
            4                  3  1,003  8 corners
            5                  4  179.2  6 corners
            6                  5  3.075  3 corners

      Safe ground: 8 corners
        x             y
        55            25
        78.863636364  40.909090909
        80.227272727  51.818181818
        77.155172414  56.206896552
        62.635782748  69.872204473
        57.727272727  65.454545455
        45.414201183  53.727810651
        43.97260274   40.753424658

      Fault Coast: depth 1, at risk
        Point   x   y  Depth  Standing  Exposed by losing
            1  88  24      1  at risk   DUN
                                        or BRK, CDR

      Fault Basin: depth 2, at risk
        Point   x   y  Depth  Standing  Exposed by losing
            1  42  30      2  at risk   ALD, BRK
                                        or ALD, HAW, IVY
            2  52  44      4  safe

      """,
  )
}

test "on a line of stations, either end is an outage" with scenarios {
  stations = "name,x,y\nA,0,0\nB,2,0\nC,3,0\nD,4,0\n"
  faults = "name,x,y\nLine,1,0\nLine,2,0\nLine,2.5,0\nLine,1,1\n"
  expect_report(
    Inputs { stations, faults },
    "--failures 3",
    """
      4 stations. No ground is sure to stay surrounded after 3 failures.

      Nested regions
        Depth  Failures survived  Area  Shape
            1                  0     0  a segment
            2                  1     0  a segment

      Safe ground: none

      Fault Line: depth 0, outside
        Point    x  y  Depth  Standing  Exposed by losing
            1    1  0      1  at risk   A
                                        or B, C, D
            2    2  0      2  at risk   A, B
                                        or B, C, D
            3  2.5  0      2  at risk   A, B
                                        or C, D
            4    1  1      0  outside   (already exposed)

      """,
  )
}

test "there may be more failures than stations, and twins fail separately" with scenarios {
  stations = """
    name,x,y
    "Hill, north",0,10
    TWIN1,10,0
    TWIN2,10,0
    WEST,0,0
    WEST2,0,0
    WEST3,0,0

    """
  faults = "name,x,y\nInner,2,2\nEdge,5,0\n"
  expect_report(
    Inputs { stations, faults },
    "--failures 1000",
    """
      6 stations. No ground is sure to stay surrounded after 1,000 failures.

      Nested regions
        Depth  Failures survived   Area  Shape
            1                  0  50.00  3 corners
            2                  1      0  a segment
            3                  2      0  a point

      Safe ground: none

      Fault Inner: depth 1, at risk
        Point  x  y  Depth  Standing  Exposed by losing
            1  2  2      1  at risk   "Hill, north"
                                      or TWIN1, TWIN2
                                      or WEST, WEST2, WEST3

      Fault Edge: depth 2, at risk
        Point  x  y  Depth  Standing  Exposed by losing
            1  5  0      2  at risk   TWIN1, TWIN2
                                      or WEST, WEST2, WEST3

      """,
  )
}

test "a station on the point is in every outage, and smaller outages come first" with scenarios {
  expect_report(
    Inputs { stations: around_mid, faults: under_and_near },
    "--failures 3",
    """
      6 stations. No ground is sure to stay surrounded after 3 failures.

      Nested regions
        Depth  Failures survived   Area  Shape
            1                  0  150.0  3 corners
            2                  1  50.00  3 corners

      Safe ground: none

      Fault Under: depth 2, at risk
        Point  x  y  Depth  Standing  Exposed by losing
            1  0  0      2  at risk   W, MID
                                      or E1, E2, MID
                                      or N1, N2, MID

      Fault Near: depth 2, at risk
        Point  x  y  Depth  Standing  Exposed by losing
            1  1  1      2  at risk   E1, E2
                                      or N1, N2
                                      or W, MID

      """,
  )
}

test "a safe fault lists no larger outages" with scenarios {
  expect_report(
    Inputs { stations: around_mid, faults: under_and_near },
    "--failures 1",
    """
      6 stations. Ground of depth 2 or more stays surrounded after any 1 failure.

      Nested regions
        Depth  Failures survived   Area  Shape
            1                  0  150.0  3 corners
            2                  1  50.00  3 corners

      Safe ground: 3 corners
        x   y
        0   0
        10  0
        0   10

      Fault Under: depth 2, safe
        Point  x  y  Depth  Standing  Exposed by losing
            1  0  0      2  safe      W, MID

      Fault Near: depth 2, safe
        Point  x  y  Depth  Standing  Exposed by losing
            1  1  1      2  safe      E1, E2
                                      or N1, N2
                                      or W, MID

      """,
  )
}

test "a name with a comma can't be taken for two stations" with scenarios {
  inputs = Inputs { stations: "name,x,y\n\"Bay, north\",2,2\nHill,2,2\n", faults: main_and_coast }
  with_inputs(inputs, () => {
    expect inputs.run("-k 2").stdout.contains(`"Bay, north", Hill`)
  })
}

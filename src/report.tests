// The report as a whole. Each of its subjects has its tests in a file named report_SUBJECT.tests.
import server/scenarios { CommandResult, read_file }
import ./map
import ./networks { Network }
import ./report_model { sections }
import ./runs { Inputs, expect_report, with_inputs }

test "from the files to the report and the map, a run matches a plain model" (network: Network)
    with scenarios {
  inputs = Inputs.of(network)
  with_inputs(inputs, () => {
    output = inputs.run("-k {network.failures} --map out.svg")
    expect output is CommandResult { exit_code: 0, stderr: "", .. }

    printed = sections(output.stdout)
    expect printed[2][1..] == report_model.expected_safe_corners(network.study())
    expect printed[3..]
      == network.findings()
          .group_by(found => found.fault)
          .map((_, along) => report_model.expected_fault(network, along))
        + [report_model.expected_ranking(network)]
    expect read_file("out.svg") == map.draw(network.study())
  })
}

test "a spreadsheet's file is read, and a rounded corner isn't itself safe" with scenarios {
  stations =
    "\u{feff}Y,unit, Name ,X,unit\r\n0,km,A,0,km\r\n0,km,B,1,km\r\n2,km,C,1,km\r\n1,km, #4 ,0,km"
  faults = "name,x,y\nCorner,0.333333333,0.666666667\n"
  expect_report(
    Inputs { stations, faults },
    "",
    """
      4 stations. Ground of depth 2 or more stays surrounded after any 1 failure.

      Nested regions
        Depth  Failures survived   Area  Shape
            1                  0  1.500  4 corners
            2                  1      0  a point

      Safe ground: a point
        x            y
        0.333333333  0.666666667

      Fault Corner: depth 1, at risk
        Point            x            y  Depth  Standing  Exposed by losing
            1  0.333333333  0.666666667      1  at risk   #4

      """,
  )
}

test "the last decimal place decides a standing, at the end of the range" with scenarios {
  stations = "name,x,y\nSW,-1e9,-1e9\nNE,1e9,1e9\n"
  faults = """
    name,x,y
    Tip,999999999.999999999,999999999.999999999
    Tip,999999999.999999999,999999999.999999998

    """
  expect_report(
    Inputs { stations, faults },
    "-k 0",
    """
      2 stations. Ground of depth 1 or more stays surrounded after any 0 failures.

      Nested regions
        Depth  Failures survived  Area  Shape
            1                  0     0  a segment

      Safe ground: a segment
        x            y
        -1000000000  -1000000000
        1000000000   1000000000

      Fault Tip: depth 0, outside
        Point                    x                    y  Depth  Standing  Exposed by losing
            1  999999999.999999999  999999999.999999999      1  safe
            2  999999999.999999999  999999999.999999998      0  outside   (already exposed)

      """,
  )
}

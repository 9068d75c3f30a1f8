// The report's headline, its table of regions and its safe ground.
import server/scenarios { CommandResult }
import ./runs { Inputs, expect_report, with_inputs }
import ./sample_files { small_square }

test "the regions and the safe ground are reported" with scenarios {
  inputs = Inputs { stations: small_square }
  with_inputs(inputs, () => {
    expect inputs.run("") == CommandResult {
      stdout: """
        4 stations. Ground of depth 2 or more stays surrounded after any 1 failure.

        Nested regions
          Depth  Failures survived   Area  Shape
              1                  0  16.00  4 corners
              2                  1      0  a point

        Safe ground: a point
          x  y
          2  2

        """,
    }

    expect inputs.run("-k 0").stdout.contains("Safe ground: 4 corners\n")
    expect inputs.run("-k {each(2, 4, 1000)}").stdout.ends_with("Safe ground: none\n")
  })
}

test "the safe ground of stations in a line is a segment" with scenarios {
  stations = "name,x,y\nA,0,0\nB,2,1\nC,4,2\nD,6,3\n"
  expect_report(
    Inputs { stations },
    "",
    """
      4 stations. Ground of depth 2 or more stays surrounded after any 1 failure.

      Nested regions
        Depth  Failures survived  Area  Shape
            1                  0     0  a segment
            2                  1     0  a segment

      Safe ground: a segment
        x  y
        2  1
        4  2

      """,
  )
}

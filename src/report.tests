// The report as a whole. Each of its subjects has its tests in a file named report_SUBJECT.tests.
import server/scenarios { CommandResult, read_file }
import ./map
import ./networks { Network }
import ./report_model { sections }
import ./runs { Inputs, with_inputs }

test "from the files to the report and the map, a run matches a plain model" (network: Network)
    with scenarios {
  inputs = Inputs.of(network)
  with_inputs(inputs, () => {
    output = inputs.run("-k {network.failures} --map out.svg")
    expect output is CommandResult { exit_code: 0, stderr: "", .. }

    printed = sections(output.stdout)
    expect printed[2][1..] == report_model.expected_safe_corners(network.study())
    expect printed[3..]
      == network.findings()
          .group_by(found => found.fault)
          .map((_, along) => report_model.expected_fault(network, along))
        + [report_model.expected_ranking(network)]
    expect read_file("out.svg") == map.draw(network.study())
  })
}

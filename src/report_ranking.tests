// The report's table of new sites.
import server/scenarios
import ./runs { Inputs, with_inputs }
import ./sample_files { main_and_coast, small_square }

test "sites are listed best first" with scenarios {
  sites = "name,x,y\nMiddle,2,2\nPier,9,2\n"
  inputs = Inputs { stations: small_square, faults: main_and_coast, sites }
  with_inputs(inputs, () => {
    expect inputs.run("").stdout.ends_with("""
      New sites (today the worst depth is 0, at 1 fault point)
        Rank  Site    x  y  Worst depth  Points at worst  Points deepened
           1  Pier    9  2            1                1                2
           2  Middle  2  2            0                1                1

      """)
  })
}

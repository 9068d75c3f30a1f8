// Runs the real main on a simulated machine.
import server/scenarios { CommandResult, run_command }
import ./main
import ./model { Cell }
import ./networks { Network, fault_name, site_name, station_name, written }

// The text of each input file. A file has its field's name.
pub data Inputs { stations: Text, faults: Text? = none, sites: Text? = none }

pub fn Inputs.of(network: Network) -> Inputs {
  Inputs {
    stations: as_csv(network.stations, station_name),
    faults: as_csv(network.fault_points, fault_name),
    sites: as_csv(network.sites, site_name),
  }
}

fn as_csv(cells: [Cell], name: fn(Int) -> Text) -> Text {
  var text = "name,x,y\n"
  for index, cell in cells {
    text.add("{name(index)},{written(cell).0},{written(cell).1}\n")
  }

  text
}

// Runs the scene on a machine that has just these files.
pub fn with_inputs(inputs: Inputs, scene: fn()) {
  var files: List<(Str, [u8])> = [("stations", inputs.stations.bytes)]
  if inputs.faults is some(text) { files.push(("faults", text.bytes)) }
  if inputs.sites is some(text) { files.push(("sites", text.bytes)) }
  scenarios.run(main.main, autostart: false, files: files, scene)
}

// Within `with_inputs`, runs the command on all the inputs.
pub fn Inputs.run(self, options: Str) -> CommandResult {
  faults = if @faults is none { "" } else { " --faults faults" }
  sites = if @sites is none { "" } else { " --sites sites" }
  run_command("stations{faults}{sites} {options}")
}

pub fn expect_report(inputs: Inputs, options: Str, expected: Str) {
  with_inputs(inputs, () => {
    expect inputs.run(options) == CommandResult { stdout: expected }
  })
}

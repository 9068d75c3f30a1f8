// The command itself. Only this module touches files and the terminal.
import cli
import io
import system
import ./map
import ./places { Names, Place }
import ./plans { Limit }
import ./report
import ./study { Study }

// Maps the ground that stays surrounded by seismic stations when some of them fail.
// STATIONS and the other inputs are CSV files with the columns name, x and y.
data Options {
  stations: cli.File,
  faults: cli.File?,   // points along faults, each with its fault's name
  sites: cli.File?,    // possible sites for a new station, to rank by the faults
  failures: Size = 1,  // how many stations may fail at once
  stretches: Bool,     // report a fault's neighboring points together where they're alike
  build: Limit?,       // plan up to this many new stations together, from the sites
  map: cli.File?,      // where to save the map, as SVG
}
  where sites is none or faults is not none,
    "--sites needs --faults, which the sites are ranked by",
    build is none or sites is not none, "--build needs --sites, which the plan is chosen from",
    not stretches or faults is not none, "--stretches needs --faults, whose points it joins"

Options is cli.Cli { stations as "STATIONS", failures as "-k --failures" }

// Each case holds the message for the user.
type Failure = bad_input(Text) | lost_output(Text)

fn read_places(file: cli.File?, names: Names) -> List<Place> {
  given = file else return []
  text = io.read_text(given.path()) catch e { fail Failure.bad_input("{e.unquoted()}") }
  places.parse(text, names) catch e { fail Failure.bad_input("{given.text()}: {e}") }
}

fn unsaved_map(error: io.Error) -> Failure {
  :lost_output("couldn't save the map: {error.unquoted()}")
}

// The inputs have been read by now, so a path that can't be looked at is the map's.
fn refuse_to_overwrite_inputs(options: Options) {
  output = options.map else return
  for file in [some(options.stations), options.faults, options.sites] {
    input = file else continue
    is_same = io.is_same_file(input.path(), output.path()) catch e { fail unsaved_map(e) }
    if is_same {
      fail Failure.bad_input("--map would overwrite the input {input.text()}")
    }
  }
}

fn save_map(study: Study, file: cli.File) {
  io.save_or_print(file.path(), add => add(map.draw(study))) catch e { fail unsaved_map(e) }
}

fn run(options: Options) {
  stations = read_places(options.stations, :unique)
  fault_rows = read_places(options.faults, :shared)
  sites = read_places(options.sites, :unique)
  refuse_to_overwrite_inputs(options)
  study = Study(stations, fault_rows, sites, options.failures, options.build)
  if options.map is some(file) { save_map(study, file) }
  io.with_stdout(add => add(report.write(study, options.stretches))) catch e {
    fail Failure.lost_output("the report is incomplete: {e.unquoted()}")
  }
}

fn report_error(exit_code: u8, message: Str) -> u8 {
  io.report(exit_code, "surround: {system.unquoted_line(message)}")
}

// `reject_repeats` only covers the options that take a value.
fn is_flag_repeated(flag: Str) -> Bool {
  arguments = Env.args()
  end_of_options = arguments.find_where(argument => argument == "--") else arguments.size
  arguments[..end_of_options].count(argument => argument == flag) > 1
}

fn main() -> u8 {
  options = cli.read<Options>("surround", reject_repeats: true) catch e { return cli.report(e) }
  if is_flag_repeated("--stretches") {
    return cli.report(cli.invalid("surround", "--stretches was given twice"))
  }

  run(options) catch failure {
    return match failure {
      :bad_input(message) => report_error(2, message)
      :lost_output(message) => report_error(3, message)
    }
  }

  0
}

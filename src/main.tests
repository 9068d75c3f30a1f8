// The command's options, its messages and exit codes, and how it saves the map.
import server/scenarios {
  CommandResult, check_all_or_nothing, main_host, read_file, run_command, start_command, write_file,
}
import ./runs { Inputs, with_inputs }
import ./sample_files { main_and_coast, small_square }

const square_inputs = Inputs { stations: small_square, faults: main_and_coast }

fn refused(message: Str) -> CommandResult {
  CommandResult { exit_code: 2, stderr: "surround: {message}\n" }
}

test "the map is saved, and the report is the same" with scenarios {
  with_inputs(square_inputs, () => {
    expect run_command("stations --map out.svg") == run_command("stations")
    expect read_file("out.svg") is some(image)
      and image.starts_with("<svg ")
      and image.ends_with("</svg>\n")
  })
}

test "whatever fails, the map is the old one or the new one" with scenarios {
  with_inputs(square_inputs, () => {
    write_file("out.svg", "the old map")
    check_all_or_nothing("stations --map out.svg")
  })
}

test "the map never replaces an input" with scenarios {
  with_inputs(square_inputs, () => {
    write_file("sites", small_square)
    input = each("stations", "faults", "sites")
    before = read_file("{input}")
    expect run_command("stations --faults faults --sites sites --map ./{input}")
      == refused("--map would overwrite the input {input}")
    expect read_file("{input}") == before
  })
}

test "a map that can't be saved ends the tool with 3" with scenarios {
  with_inputs(square_inputs, () => {
    expect run_command("stations --map nowhere/out.svg") == CommandResult {
      exit_code: 3,
      stderr: "surround: couldn't save the map: nowhere/out.svg: no such file or folder\n",
    }
  })
}

test "whichever file is out of reach, the exit code says if it's an input or the map"
    with scenarios {
  with_inputs(square_inputs, () => {
    write_file("sites", small_square)
    write_file("out.svg", "the old map")
    file = each("stations", "faults", "sites", "out.svg")
    main_host().edit_disk(disk => { disk.denied = [file] })
    output = run_command("stations --faults faults --sites sites --map out.svg")
    expect output.exit_code == if file == "out.svg" { 3 } else { 2 }
    expect output.stdout == "" and output.stderr.contains("{file}: ")
  })
}

test "bad input is refused, with its file and line" with scenarios {
  with_inputs(square_inputs, () => {
    expect run_command("nowhere") == refused("nowhere: no such file or folder")
    expect run_command("faults") == refused("faults: line 3: line 2 already has this name")
    write_file("faults", "name,x,y\nMain,2,north\n")
    expect run_command("stations --faults faults") == refused(
      "faults: line 2: y must be a number from -1e9 to 1e9, with at most 9 decimal places"
    )
  })
}

test "a coordinate with a tenth decimal place is refused" with scenarios {
  with_inputs(square_inputs, () => {
    write_file("faults", "name,x,y\nMain,2,2\nMain,2.0000000001,2\n")
    expect run_command("stations --faults faults") == refused(
      "faults: line 3: x must be a number from -1e9 to 1e9, with at most 9 decimal places"
    )
  })
}

test "two sites can't share a name, even with spaces around it" with scenarios {
  with_inputs(square_inputs, () => {
    write_file("sites", "name,x,y\nPier,9,2\nFarm,2,9\n Pier ,-5,2\n")
    expect run_command("stations --faults faults --sites sites")
      == refused("sites: line 4: line 2 already has this name")
  })
}

test "a bad command line is refused" with scenarios {
  with_inputs(square_inputs, () => {
    for arguments in [
      "",
      "stations -k -1",
      "stations -k 1.5",
      "stations --sites stations",
      "stations --faults faults --faults faults",
    ] {
      expect run_command(arguments) is CommandResult { exit_code: 2, stdout: "", .. }
    }

    expect run_command("--help").stdout.contains("usage")
  })
}

test "--build needs sites, and a whole number of at least 1" with scenarios {
  with_inputs(square_inputs, () => {
    without_sites = run_command("stations --faults faults --build 2")
    expect without_sites is CommandResult { exit_code: 2, stdout: "", .. }
    expect without_sites.stderr.contains("--build needs --sites")

    for limit in ["0", "-1", "1.5", "many", "", "1 --build 1"] {
      output = run_command("stations --faults faults --sites stations --build {limit}")
      expect output is CommandResult { exit_code: 2, stdout: "", .. }
      expect output.stderr.lines()[0].contains("--build")
    }
  })
}

test "--stretches needs faults, takes no value and is given only once" with scenarios {
  with_inputs(square_inputs, () => {
    without_faults = run_command("stations --stretches")
    expect without_faults is CommandResult { exit_code: 2, stdout: "", .. }
    expect without_faults.stderr.contains("--stretches needs --faults")

    for option in ["--stretches 2", "--stretches=2", "--stretches=true"] {
      expect run_command("stations --faults faults {option}")
        is CommandResult { exit_code: 2, stdout: "", .. }
    }

    expect run_command("stations --stretches --faults faults --stretches")
      == refused("--stretches was given twice (see --help)")
  })
}

test "a reader that goes away ends the tool with 141" with scenarios {
  with_inputs(square_inputs, () => {
    process = start_command("stations")
    process.close_output()
    expect process.wait_for_exit(1m) == 141
  })
}

// Runs the real main on a simulated machine. The tests here are of the command line, the exit codes
// and refused input. Those of one subject, such as the sheet, are in that subject's file.
import server/scenarios { CommandResult, run_command, start_command, write_file }
import ./input_files {
  essential_header, example_forecast, example_station, forecast_from, header, job, running_for,
  station_with,
}

pub fn with_files(station_file: [u8], forecast_file: [u8], scene: fn()) {
  files: [(Str, [u8]); 2] = [("station.json", station_file), ("forecast.csv", forecast_file)]
  scenarios.run(main, autostart: false, files: files, scene)
}

pub fn with_example(scene: fn()) { with_files(example_station, example_forecast, scene) }

pub fn run_report() -> CommandResult { run_command("station.json forecast.csv") }

pub fn run_sheet() -> CommandResult { run_command("--switches station.json forecast.csv") }

pub fn refused(message: Str) -> CommandResult {
  CommandResult { exit_code: 2, stderr: "generators: {message}\n" }
}

// Gentoo can keep its minimum time or its maintenance, but not both.
pub fn refused_for_conflict() -> CommandResult {
  refused(
    "station.json: Gentoo is running, and its maintenance begins before its minimum time is up"
      + ". Move the maintenance, or raise its running_for_hours to cut only this run short"
  )
}

pub type Printout = report | sheet

// The sheet is asked for twice, since `--switches` may come before or after the files.
pub fn expect_result(printout: Printout, station: [u8], forecast: [u8], expected: CommandResult) {
  with_files(station, forecast, () => match printout {
    :report => expect run_report() == expected
    :sheet => {
      expect run_sheet() == expected
      expect run_command("station.json forecast.csv --switches") == expected
    }
  })
}

test "the example is covered, on less fuel than the old module burns" with scenarios {
  with_example(() => {
    result = run_report()
    expect result.exit_code == 0 and result.stderr == ""
    expect result.stdout.lines().count(line => line.starts_with("2027-")) == 72
    expect result.stdout.contains("This schedule burns 18.97 L less.")
  })
}

test "a shortfall is reported, and the exit code is 1" with scenarios {
  with_example(() => {
    write_file("forecast.csv", "{header}2027-06-21 18:00,310.1,0\n")
    result = run_report()
    expect result.exit_code == 1
    expect result.stdout.ends_with("2027-06-21 18:00  0.1 kW short, all of it reserve\n")
  })
}

test "load at risk gives the exit code 4, unless an hour is short" with scenarios {
  (load, exit_code): (Str, u8) = each(("310", 4), ("310.1", 1))
  with_example(() => {
    write_file("forecast.csv", "{essential_header}2027-06-21 18:00,{load},0,160.1\n")
    result = run_report()
    expect result.exit_code == exit_code
    expect result.stdout.ends_with("2027-06-21 18:00 for 1 hour  0.1 kW lost if Emperor trips\n")
  })
}

test "a reader that goes away is reported, and the exit code is 3" with scenarios {
  option = each("", " --switches")
  with_example(() => {
    process = start_command("station.json forecast.csv{option}")
    process.close_output()
    expect process.wait_for_exit(1m) == 3
  })
}

test "a wrong command line prints no schedule, and the exit code is 2" with scenarios {
  with_example(() => {
    result = run_command("station.json")
    expect result.exit_code == 2 and result.stdout == ""
  })
}

test "--help explains --switches" with scenarios {
  with_example(() => {
    result = run_command("--help")
    expect result.exit_code == 0
    expect result.stdout.contains("--switches") and result.stdout.contains("starts and stops")
  })
}

test "bad input is refused, with the name of its file" with scenarios {
  with_example(() => {
    expect run_command("station.json x") == refused(`"x": no such file or folder`)

    write_file("forecast.csv", header)
    expect run_report() == refused("forecast.csv: the forecast has no hours")

    write_file("forecast.csv", "{header}2027-06-22 08:00,50,0\n")
    expect run_report() == refused_for_conflict()

    write_file("station.json", "[]")
    expect run_report() == refused("station.json: must be an object")
  })
}

test "a forecast that skips an hour is refused, with the hour" with scenarios {
  (first, next) =
    each(("2027-06-21 18:00", "2027-06-21 20:00"), ("2027-06-22 07:00", "2027-06-22 09:00"))
  expect_result(
    :report,
    station_with(gentoo: running_for(20)),
    "{header}{first},70,60\n{next},74,60\n",
    refused("forecast.csv: {next} isn't the hour after {first}"),
  )
}

test "maintenance inside the minimum time is refused, even after the forecast ends" with scenarios {
  station = station_with(gentoo: running_for(0) + job("09:00", "10:00"))
  expect_result(:report, station, forecast_from(6, [70, 62]), refused_for_conflict())
}

test "a negative essential figure is refused, with its column" with scenarios {
  station = station_with(gentoo: running_for(20), essential_kw: 35)
  with_files(station, forecast_from(7, [70, 62], essential: ["", "-5"]), () => {
    result = run_report()
    expect result.exit_code == 2 and result.stdout == "" and result.stderr.contains("essential_kw")
  })
}

test "a misspelled field in the station file is refused, and named" with scenarios {
  misspelled = job("08:00", "09:00").replace("maintenance", "maintainance")
  station = station_with(gentoo: running_for(20) + misspelled)
  with_files(station, forecast_from(7, [70, 72, 74]), () => {
    result = run_report()
    expect result.exit_code == 2 and result.stdout == "" and result.stderr.contains("maintainance")
  })
}

test "two names that differ only in case and spacing are refused" with scenarios {
  station = station_with(gentoo: running_for(20)).replace("Adelie", "gentoo ")
  with_files(station, forecast_from(7, [70, 72, 74]), () => {
    result = run_report()
    expect result.exit_code == 2 and result.stdout == ""
    expect result.stderr.contains("each generator needs a name of its own")
  })
}

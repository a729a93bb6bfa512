// These tests run the real main on a simulated machine.
import server/scenarios { CommandResult, run_command, start_command, write_file }

const example_station: [u8] = embed "../example/station.json"
const example_forecast: [u8] = embed "../example/forecast.csv"
const header = "time,load_kw,heat_kw\n"

fn with_example(scene: fn()) {
  files: [(Str, [u8]); 2] = [("station.json", example_station), ("forecast.csv", example_forecast)]
  scenarios.run(main, autostart: false, files: files, scene)
}

fn schedule() -> CommandResult { run_command("station.json forecast.csv") }

fn refused(message: Str) -> CommandResult {
  CommandResult { exit_code: 2, stderr: "generators: {message}\n" }
}

test "the example is covered, on less fuel than the old module burns" with scenarios {
  with_example(() => {
    result = schedule()
    expect result.exit_code == 0 and result.stderr == ""
    expect result.stdout.lines().count(line => line.starts_with("2027-")) == 72
    expect result.stdout.contains("This schedule burns 18.97 L less.")
  })
}

test "a shortfall is reported, and the exit code is 1" with scenarios {
  with_example(() => {
    write_file("forecast.csv", "{header}2027-06-21 18:00,310.1,0\n")
    result = schedule()
    expect result.exit_code == 1
    expect result.stdout.ends_with("2027-06-21 18:00  0.1 kW short, all of it reserve\n")
  })
}

test "a reader that goes away is reported, and the exit code is 3" with scenarios {
  with_example(() => {
    process = start_command("station.json forecast.csv")
    process.close_output()
    expect process.wait_for_exit(1m) == 3
  })
}

test "bad input is refused, with the name of its file" with scenarios {
  with_example(() => {
    expect run_command("station.json x") == refused(`"x": no such file or folder`)

    write_file("forecast.csv", header)
    expect schedule() == refused("forecast.csv: the forecast has no hours")

    write_file("forecast.csv", "{header}2027-06-22 08:00,50,0\n")
    expect schedule() == refused(
      "station.json: Gentoo is running, and its maintenance begins before its minimum time is up"
        + ". Move the maintenance, or lower its min_run_hours"
    )

    write_file("station.json", "[]")
    expect schedule() == refused("station.json: must be an object")
  })
}

test "a wrong command line prints no schedule, and the exit code is 2" with scenarios {
  with_example(() => {
    result = run_command("station.json")
    expect result.exit_code == 2 and result.stdout == ""
  })
}

test "a forecast that skips an hour is refused, with the hour" with scenarios {
  with_example(() => {
    write_file("forecast.csv", "{header}2027-06-21 18:00,50,0\n2027-06-21 20:00,50,0\n")
    expect schedule()
      == refused("forecast.csv: 2027-06-21 20:00 isn't the hour after 2027-06-21 18:00")
  })
}

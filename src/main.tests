// These tests run the real main on a simulated machine.
import server/scenarios { CommandResult, run_command, write_file }

const example_station: [u8] = embed "../example/station.json"
const example_forecast: [u8] = embed "../example/forecast.csv"
const header = "time,load_kw,heat_kw\n"

fn with_example(scene: fn()) {
  files: [(Str, [u8]); 2] = [("station.json", example_station), ("forecast.csv", example_forecast)]
  scenarios.run(main, autostart: false, files: files, scene)
}

fn schedule() -> CommandResult { run_command("station.json forecast.csv") }

fn refused(message: Str) -> CommandResult {
  CommandResult { exit_code: 2, stderr: "generators: {message}\n" }
}

test "a shortfall is reported, and the exit code is 1" with scenarios {
  with_example(() => {
    expect schedule() == CommandResult {}
    write_file("forecast.csv", "{header}2027-06-21 18:00,310.1,0\n")
    expect schedule()
      == CommandResult { exit_code: 1, stdout: "2027-06-21 18:00 is short by 0.1 kW\n" }
  })
}

test "bad input is refused, with the name of its file" with scenarios {
  with_example(() => {
    expect run_command("station.json x") == refused(`"x": no such file or folder`)

    write_file("forecast.csv", header)
    expect schedule() == refused("forecast.csv: the forecast has no hours")

    write_file("forecast.csv", "{header}2027-06-22 08:00,50,0\n")
    expect schedule() == refused(
      "station.json: Gentoo is running, and its maintenance begins before its minimum time is up"
    )

    write_file("station.json", "[]")
    expect schedule() == refused("station.json: must be an object")
  })
}

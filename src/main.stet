// generators STATION FORECAST
//
// Reports the hours of the forecast that the generators can't cover.
import cli
import io
import system
import ./forecast
import ./rules { Rules }
import ./station

// Schedules the station's three generators across a forecast.
data Options {
  station: cli.File,   // a JSON file of the generators, the boiler and the reserve
  forecast: cli.File,  // a CSV file with the columns time, load_kw and heat_kw
}

Options is cli.Cli { station as "STATION", forecast as "FORECAST" }

type Failure { exit_code: u8, message: Text }

fn bad_input(message: Str) -> Failure { Failure { exit_code: 2, message } }

fn read(file: cli.File) -> Text {
  io.read_text(file.path()) catch e { fail bad_input("{e}") }
}

// Returns whether every hour is covered.
fn run(options: Options) -> Bool {
  station_text = read(options.station)
  forecast_text = read(options.forecast)
  plant = station.parse(station_text) catch e { fail bad_input("{options.station}: {e}") }
  hours = forecast.parse(forecast_text) catch e { fail bad_input("{options.forecast}: {e}") }
  limits = Rules.of(plant, hours) catch e { fail bad_input("{options.station}: {e}") }

  var output = ""
  for hour, lineup in limits.flat_out() {
    shortfall = limits.shortfall(hour, lineup)
    if shortfall > 0 {
      output.add("{hours[hour].time} is short by {shortfall} kW\n")
    }
  }

  io.write_stdout(output) catch e {
    fail Failure { exit_code: 3, message: "the output is incomplete: {e}" }
  }

  output.is_empty()
}

fn main() -> u8 {
  options = cli.read<Options>("generators") catch e { return cli.report(e) }
  is_covered = run(options) catch failure {
    return io.report(failure.exit_code, "generators: {system.unquoted_line(failure.message)}")
  }

  if is_covered { 0 } else { 1 }
}

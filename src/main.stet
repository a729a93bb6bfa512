// generators STATION FORECAST
//
// Prints an hourly schedule for the generators, and its fuel beside the old module's. Exits with 1
// if an hour is short, with 2 for bad input and with 3 if output was lost.
import cli
import io
import system
import ./forecast { Forecast }
import ./fuel { FuelTable }
import ./old_module { Plant }
import ./plan { Plan }
import ./report { Report }
import ./rules { Rules }
import ./station { Station }
import ./thresholds { old_schedule }

// Schedules the station's three generators across a forecast.
data Options {
  station: cli.File,   // a JSON file of the generators, the boiler and the reserve
  forecast: cli.File,  // a CSV file with the columns time, load_kw and heat_kw
}

Options is cli.Cli { station as "STATION", forecast as "FORECAST" }

type Failure { exit_code: u8, message: Text }

fn bad_input(message: Str) -> Failure { Failure { exit_code: 2, message } }

fn read(file: cli.File) -> Text {
  io.read_text(file.path()) catch e { fail bad_input("{e}") }
}

fn read_station(file: cli.File) -> Station {
  text = read(file)
  station.parse(text) catch e { fail bad_input("{file}: {e}") }
}

fn read_forecast(file: cli.File) -> Forecast {
  text = read(file)
  forecast.parse(text) catch e { fail bad_input("{file}: {e}") }
}

// Returns whether every hour is covered.
fn run(options: Options) -> Bool {
  station = read_station(options.station)
  forecast = read_forecast(options.forecast)
  rules = Rules.of(station, forecast) catch e { fail bad_input("{options.station}: {e}") }

  table = FuelTable.of(station, forecast)
  plan = Plan.of(rules, table, old_schedule(Plant.of(station), rules, forecast))
  report = Report { station, forecast, rules, table, plan }
  io.write_stdout(report.text()) catch e {
    fail Failure { exit_code: 3, message: "the output is incomplete: {e}" }
  }

  report.shortfalls().is_empty()
}

fn main() -> u8 {
  options = cli.read<Options>("generators") catch e { return cli.report(e) }
  is_covered = run(options) catch failure {
    return io.report(failure.exit_code, "generators: {system.unquoted_line(failure.message)}")
  }

  if is_covered { 0 } else { 1 }
}

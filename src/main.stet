// generators [--switches] STATION FORECAST
//
// Prints an hourly schedule for the generators, and its fuel beside the old module's, or with
// --switches just its starts and stops. Any warnings follow on standard error. Exits with 1 if an
// hour is short, with 2 for bad input, with 3 if output was lost, and with 4 if no hour is short
// but some essential load is at risk.
import cli
import io
import system
import unix { Stderr }
import ./forecast { Forecast }
import ./fuel { FuelTable, is_table_of }
import ./old_module { Plant }
import ./plan { Plan }
import ./report { Report }
import ./rules { Rules }
import ./station { Station }
import ./station_rules { is_impossible }
import ./supply { has_essential_load, is_consistent, is_never_at_risk, is_never_short }
import ./thresholds { is_replay, old_schedule }

// Schedules the station's three generators across a forecast.
data Options {
  station: cli.File,   // a JSON file of the generators, the boiler and the reserve
  forecast: cli.File,  // a CSV file with the columns time, load_kw, heat_kw and maybe essential_kw
  // print a short sheet of the starts and stops in place of the report, and list any shortfall or
  // load at risk on standard error
  switches: Bool,
}

Options is cli.Cli { station as "STATION", forecast as "FORECAST" }

type Failure { exit_code: u8, message: Text }

fn bad_input(message: Str) -> Failure { Failure { exit_code: 2, message } }

fn read(file: cli.File) -> Text {
  io.read_text(file.path()) catch e { fail bad_input("{e}") }
}

fn read_station(file: cli.File) -> Station {
  text = read(file)
  station.parse(text) catch e { fail bad_input("{file}: {e}") }
}

fn read_forecast(file: cli.File) -> Forecast {
  text = read(file)
  forecast.parse(text) catch e { fail bad_input("{file}: {e}") }
}

table Supply | exit_code: u8 {
  safe       | 0
  short      | 1
  at_risk    | 4
}

fn output_lost(reason: Str) -> Failure {
  Failure { exit_code: 3, message: "the output is incomplete: {reason}" }
}

// Writes what follows the schedule: the sheet's lists, and then the warnings. Losing it is losing
// output, since nothing else tells the technician of those.
fn write_stderr(text: Str) {
  if not text.is_empty() and Stderr.write(text) is :failed(_) {
    fail output_lost("the warnings couldn't be written")
  }
}

fn run(options: Options) -> Supply {
  // Without this step, the proof of main's claim on the exit codes is too long a search.
  claim if succeeds {
    is_printed(result) and is_stderr_written(result, options.switches)
  }

  station = read_station(options.station)
  forecast = read_forecast(options.forecast)
  rules = Rules.of(station, forecast) catch e { fail bad_input("{options.station}: {e}") }

  table = FuelTable.of(station, forecast)
  plan = Plan.of(rules, table, old_schedule(Plant.of(station), rules, forecast))
  report = Report { station, forecast, rules, table, plan }

  // The plan prices trip cover if its rules have an essential load, but `is_consistent` asks
  // whether the two files do. Without this link, main's proofs take about twice as long.
  prove rules.has_essential_load() == has_essential_load(report)

  output = if options.switches { report.sheet() } else { report.text() }
  io.write_stdout(output) catch e { fail output_lost("{e}") }
  lists = if options.switches { report.lists() } else { "" }
  write_stderr(lists + report.warnings())

  // A shortfall comes before load at risk.
  if not report.shortfalls().is_empty() { return :short }
  if report.risks().is_empty() { :safe } else { :at_risk }
}

// Each part of the report was made from the two files that were read. This is what makes the other
// modules' claims apply to what's printed.
spec fn is_from_input(report: Report) -> Bool {
  last read_station(_) returned station
    and last read_forecast(_) returned forecast
    and last Plan.of(given_rules, table, old_lineups) returned plan
    and report.station == station
    and report.forecast == forecast
    and report.rules == given_rules
    and report.table == table
    and report.plan == plan
    and is_consistent(report)
    and is_table_of(table, station, forecast)
    and is_replay(old_lineups, Plant.of(station), given_rules, forecast)
}

spec fn is_input_bad() -> Bool {
  read_station failed _
    or read_forecast failed _
    or (last read_station(_) returned station
      and last read_forecast(_) returned forecast
      and is_impossible(station, forecast))
}

spec fn wants_sheet() -> Bool {
  last cli.read<Options>(_) returned options and options.switches
}

spec fn is_supply_of(report: Report, supply: Supply) -> Bool {
  match supply {
    :safe => is_never_short(report) and is_never_at_risk(report)
    :short => not is_never_short(report)
    :at_risk => is_never_short(report) and not is_never_at_risk(report)
  }
}

spec fn is_printed(supply: Supply) -> Bool {
  io.write_stdout returned _
    and ((last Report.text(printed) returned _ and is_supply_of(printed, supply))
      or (last Report.sheet(switched) returned _ and is_supply_of(switched, supply)))
}

// Standard error was written, unless there were no warnings and no lists. The sheet doesn't say
// what's short or at risk, so it has lists unless the supply is safe.
spec fn is_stderr_written(supply: Supply, is_sheet: Bool) -> Bool {
  has_lists = is_sheet and supply is not :safe
  Stderr.write returned :done
    or (not has_lists and last Report.warnings(_) returned warnings and warnings.is_empty())
}

fn main() -> u8 {
  claim never uses Console except [cli.read, cli.report, io.write_stdout]
  claim io.write_stdout.calls.size <= 1
  claim before io.write_stdout(_) { not is_input_bad() }
  claim before Report.text(report) { is_from_input(report) }
  claim before Report.sheet(report) { is_from_input(report) }
  claim before Report.lists(report) { is_from_input(report) }
  claim before Report.warnings(report) { is_from_input(report) }
  claim before io.write_stdout(output) {
    if wants_sheet() {
      last Report.sheet(_) returned sheet and output == sheet.bytes
    } else {
      last Report.text(_) returned text and output == text.bytes
    }
  }

  // Standard error gets the sheet's lists and then the warnings, once, after the schedule.
  claim Stderr.write.calls.size <= 1
  claim before Stderr.write(output) {
    io.write_stdout returned _
      and last Report.warnings(_) returned warnings
      and if wants_sheet() {
        last Report.lists(_) returned lists and output == lists.bytes + warnings.bytes
      } else {
        output == warnings.bytes
      }
  }

  // A command line that's wrong, or asks for help, gets its exit code from `cli.report`.
  claim cli.read<Options> failed _ or match result {
    0 => is_printed(:safe) and is_stderr_written(:safe, wants_sheet())
    1 => is_printed(:short) and is_stderr_written(:short, wants_sheet())
    2 => is_input_bad()
    3 => io.write_stdout failed _ or Stderr.write returned :failed(_)
    4 => is_printed(:at_risk) and is_stderr_written(:at_risk, wants_sheet())
    else => false
  }

  options = cli.read<Options>("generators") catch e { return cli.report(e) }
  supply = run(options) catch failure {
    return io.report(failure.exit_code, "generators: {system.unquoted_line(failure.message)}")
  }

  supply.exit_code
}

// What the report has to say, for the claims. It's worked out from the station's own figures and
// the forecast, and calls none of the code in report.stet.
//
// Here and in the other _wording files, `expected_x` is the text that `Report.x` has to return.
import printf
import ./fuel { Usage, start_fuel }
import ./lineup { Machine, machine_count }
import ./lists_wording { expected_risk_lines }
import ./report { Report, Risk }
import ./station_rules { is_due, valid_harms_no_machine }
import ./supply { at_risk, essential, has_essential_load, is_consistent, is_running, lack }
import ./units { Kw, Litres }

pub spec fn expected_name(report: Report, machine: Machine) -> [u8] {
  printf.replace_control_chars(report.station.generators[machine].name)
}

// The names of the machines that are on, joined by +, or a dash for none.
pub spec fn expected_names_in(report: Report, first: Bool, second: Bool, third: Bool) -> [u8] {
  a = expected_name(report, 0)
  b = expected_name(report, 1)
  c = expected_name(report, 2)
  match (first, second, third) {
    (false, false, false) => "-"
    (true, false, false) => a
    (false, true, false) => b
    (false, false, true) => c
    (true, true, false) => a + "+" + b
    (true, false, true) => a + "+" + c
    (false, true, true) => b + "+" + c
    (true, true, true) => a + "+" + b + "+" + c
  }
}

pub spec fn in_hours(count: Int) -> [u8] {
  if count == 1 { "1 hour" } else { decimal_with_commas(count) + " hours" }
}

// The word for one machine in one hour. Maintenance goes by the time that's printed in that row.
pub spec fn is_word_for(report: Report, machine: Machine, hour: Int, word: [u8]) -> Bool {
  demand = report.forecast.get(hour) else return false
  was_on = is_running(report, machine, hour - 1)
  if is_running(report, machine, hour) {
    return word == if was_on { "run" } else { "START" }
  }

  if is_due(report.station.generators[machine], demand.time.number()) {
    return word == if was_on { "STOP/maint" } else { "maint" }
  }

  word == if was_on { "STOP" } else { "-" }
}

spec fn shows_kw(cell: [u8], tenths: Int) -> Bool {
  Int.min_value() <= tenths <= Int.max_value() and cell == "{Kw.units(tenths)}"
}

spec fn shows_kw_or_dash(cell: [u8], tenths: Int) -> Bool {
  if tenths > 0 { shows_kw(cell, tenths) } else { cell == "-" }
}

spec fn shows_litres(cell: [u8], hundredths: Int) -> Bool {
  Int.min_value() <= hundredths <= Int.max_value() and cell == "{Litres.units(hundredths)}"
}

spec fn column_count(report: Report) -> Int {
  if has_essential_load(report) { 11 } else { 9 }
}

// The last cell, which names the old module's machines, is only tested.
pub spec fn is_row_for(report: Report, hour: Int, row: [Text]) -> Bool {
  demand = report.forecast.get(hour) else return false
  lineup = report.plan.chosen.lineups.get(hour) else return false
  burns = report.table.hours.get(hour) else return false
  before = report.plan.chosen.lineups.get(hour - 1) else report.rules.initial_lineup()
  row.size == column_count(report)
    and row[0] == "{demand.time}"
    and row[1] == "{demand.load_kw}"
    and (every machine in 0..machine_count { is_word_for(report, machine, hour, row[2 + machine]) })
    and shows_kw_or_dash(row[5], lack(report, hour))
    and (not has_essential_load(report)
      or (shows_kw_or_dash(row[6], essential(report, hour))
        and shows_kw_or_dash(row[7], at_risk(report, hour))))
    and shows_litres(
      row[row.size - 3],
      burns[lineup].running.units + start_fuel(report.table, before, lineup),
    )
    and row[row.size - 2] == "{burns[lineup].boiler}"
}

// Each machine's words are below its own name, and there's a row for each hour, in order.
pub spec fn are_hourly_rows(report: Report, rows: [List<Text>]) -> Bool {
  rows.size == report.forecast.size + 1
    and rows[0].size == column_count(report)
    and (every machine in 0..machine_count {
      rows[0][2 + machine] == expected_name(report, machine)
    })
    and every hour in 0..report.forecast.size { is_row_for(report, hour, rows[hour + 1]) }
}

spec fn shows_usage(row: [Text], title: [u8], usage: Usage) -> Bool {
  row.size == 5
    and row[0] == title
    and row[1] == "{usage.running}"
    and row[2] == "{usage.starting}"
    and row[3] == "{usage.boiler}"
    and shows_litres(row[4], usage.exact_total())
}

pub spec fn are_total_rows(report: Report, rows: [List<Text>]) -> Bool {
  rows.size == 3
    and shows_usage(rows[1], "This schedule", report.plan.chosen.usage)
    and shows_usage(rows[2], "Old module", report.plan.old_schedule.usage)
}

// The report's last section, with the blank line before it.
pub spec fn expected_trip_section(report: Report, risks: [Risk]) -> [u8] {
  if not has_essential_load(report) { return [] }
  ignoring_trips = report.plan.ignoring_trips else return []
  cost = report.plan.chosen.usage.exact_total() - ignoring_trips.usage.exact_total()
  if not (Int.min_value() <= cost <= Int.max_value()) { return [] }
  "\nTrip cover costs {Litres.units(cost)} L.\n" + expected_risk_lines(report, risks)
}

// The rest of this file checks the words against the harm that they could do, for a technician who
// sees nothing else.

// Every hour of a machine's maintenance says so, and no other does. It's never shown as on in one.
pub proof fn words_respect_maintenance(report: Report, machine: Machine, hour: Size, word: [u8]) {
  require is_consistent(report),
    hour < report.forecast.size,
    is_word_for(report, machine, hour, word)

  spec is_in_maintenance =
    is_due(report.station.generators[machine], report.forecast[hour].time.number())
  claim word.contains("maint") == is_in_maintenance
  claim if is_in_maintenance { word == "STOP/maint" or word == "maint" }

  valid_harms_no_machine(report.rules, report.station, report.forecast, report.plan.chosen.lineups)
  prove "maint".bytes.contains("maint") and "STOP/maint".bytes.contains("maint")
}

// Whether a machine is on after someone has acted on each START, STOP and STOP/maint, and on no
// other word.
spec fn is_left_on(was_on: Bool, words: [Text]) -> Bool {
  word = words.last() else return was_on
  if word == "STOP" or word == "STOP/maint" { return false }
  word == "START" or is_left_on(was_on, words[..words.size - 1])
}

// Doing that runs exactly the schedule that was chosen, so its rules and its fuel are what they
// get.
pub proof fn obeying_runs_the_schedule(report: Report, machine: Machine, words: [Text]) {
  require every hour, word in words { is_word_for(report, machine, hour, word) }
  decreases words.size

  spec was_on = report.station.generators[machine].running_for_hours is not none
  claim is_left_on(was_on, words) == is_running(report, machine, words.size - 1)

  if words.size > 0 {
    obeying_runs_the_schedule(report, machine, words[..words.size - 1])
  }
}

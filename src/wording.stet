// What the report has to say, for the claims. It's worked out from the station's own figures and
// the forecast, and calls none of the code in report.stet.
import printf
import ./fuel { Usage, start_fuel }
import ./lineup { Machine, machine_count }
import ./report { Report, Risk, Shortfall }
import ./rules { is_flat_out }
import ./station_rules { is_due, valid_harms_no_machine }
import ./supply {
  at_risk, essential, has_essential_load, is_consistent, is_never_at_risk, is_never_short,
  is_running, lack, lost_if_trips, overload, worst_trip_in,
}
import ./units { Kw, Litres }
import ./validity { runs_only_available }

pub spec fn is_shortfall(report: Report, shortfall: Shortfall) -> Bool {
  0 <= shortfall.hour < report.forecast.size
    and shortfall.missing.units == lack(report, shortfall.hour) > 0
    and shortfall.shed.units == max(overload(report, shortfall.hour), 0)
}

// Every hour that isn't covered is listed once, in order, and no other hour is.
pub spec fn are_shortfalls(report: Report, shortfalls: [Shortfall]) -> Bool {
  (every shortfall in shortfalls { is_shortfall(report, shortfall) })
    and (every index in 1..shortfalls.size { shortfalls[index - 1].hour < shortfalls[index].hour })
    and every hour in 0..report.forecast.size {
      if lack(report, hour) > 0 { shortfalls.any(shortfall => shortfall.hour == hour) }
    }
}

pub spec fn shortfall_words(report: Report, shortfall: Shortfall) -> [u8] {
  demand = report.forecast.get(shortfall.hour) else return []
  opening = "{demand.time}  {shortfall.missing} kW short, "
  if shortfall.shed > 0 {
    opening + "{shortfall.shed} kW of it load that must be shed\n"
  } else {
    opening + "all of it reserve\n"
  }
}

pub spec fn hours_words(count: Int) -> [u8] {
  if count == 1 { "1 hour" } else { decimal_with_commas(count) + " hours" }
}

pub spec fn cover_words(report: Report, shortfalls: [Shortfall]) -> [u8] {
  if shortfalls.is_empty() {
    return "The load and the reserve are covered in every hour.\n"
  }

  "SHORTFALL in "
    + hours_words(shortfalls.size)
    + ", even with every machine running that may:\n"
    + shortfalls.flat_map(shortfall => shortfall_words(report, shortfall))
}

spec fn is_risk(report: Report, risk: Risk) -> Bool {
  0 <= risk.from < risk.until and risk.lost > 0 and every hour in risk.from..risk.until {
    at_risk(report, hour) == risk.lost.units and worst_trip_in(report, hour) == risk.worst_trip
  }
}

// They're in order, and couldn't share a line.
spec fn are_apart(earlier: Risk, later: Risk) -> Bool {
  earlier.until < later.from
    or (earlier.until == later.from
      and (earlier.lost != later.lost or earlier.worst_trip != later.worst_trip))
}

spec fn hours_listed(risks: [Risk]) -> Int { risks.sum(risk => risk.until - risk.from) }

spec fn hours_at_risk(report: Report, hours: Int) -> Int {
  if hours <= 0 { return 0 }
  hours_at_risk(report, hours - 1) + if at_risk(report, hours - 1) > 0 { 1 } else { 0 }
}

// Of the first `hours` hours, each that's at risk is in one line, and no other hour is.
pub spec fn are_risks(report: Report, risks: [Risk], hours: Int) -> Bool {
  (every risk in risks { is_risk(report, risk) and risk.until <= hours })
    and (every index in 1..risks.size { are_apart(risks[index - 1], risks[index]) })
    and hours_listed(risks) == hours_at_risk(report, hours)
    and every hour in 0..hours {
      if at_risk(report, hour) > 0 { risks.any(risk => risk.from <= hour < risk.until) }
    }
}

pub spec fn risk_words(report: Report, risk: Risk) -> [u8] {
  demand = report.forecast.get(risk.from) else return []
  opening = "{demand.time} for " + hours_words(risk.until - risk.from) + "  {risk.lost} kW lost "
  if risk.worst_trip is some(machine) {
    opening + "if " + name_of(report, machine) + " trips\n"
  } else {
    opening + "with no machine running\n"
  }
}

pub spec fn protection_words(report: Report, risks: [Risk]) -> [u8] {
  if risks.is_empty() { return "The essential load survives a trip in every hour.\n" }

  "AT RISK in "
    + hours_words(hours_listed(risks))
    + ", even with every machine running that may:\n"
    + risks.flat_map(risk => risk_words(report, risk))
}

// The report's last section, with the blank line before it.
pub spec fn trip_words(report: Report, risks: [Risk]) -> [u8] {
  if not has_essential_load(report) { return [] }
  ignoring_trips = report.plan.ignoring_trips else return []
  cost = report.plan.chosen.usage.exact_total() - ignoring_trips.usage.exact_total()
  if not (Int.min_value() <= cost <= Int.max_value()) { return [] }
  "\nTrip cover costs {Litres.units(cost)} L.\n" + protection_words(report, risks)
}

// The word for one machine in one hour. Maintenance goes by the time that's printed in that row.
pub spec fn is_word_for(report: Report, machine: Machine, hour: Int, word: [u8]) -> Bool {
  demand = report.forecast.get(hour) else return false
  was_on = is_running(report, machine, hour - 1)
  if is_running(report, machine, hour) {
    return word == if was_on { "run" } else { "START" }
  }

  if is_due(report.station.generators[machine], demand.time.number()) {
    return word == if was_on { "STOP/maint" } else { "maint" }
  }

  word == if was_on { "STOP" } else { "-" }
}

spec fn shows_kw(cell: [u8], tenths: Int) -> Bool {
  Int.min_value() <= tenths <= Int.max_value() and cell == "{Kw.units(tenths)}"
}

spec fn shows_kw_or_dash(cell: [u8], tenths: Int) -> Bool {
  if tenths > 0 { shows_kw(cell, tenths) } else { cell == "-" }
}

spec fn shows_litres(cell: [u8], hundredths: Int) -> Bool {
  Int.min_value() <= hundredths <= Int.max_value() and cell == "{Litres.units(hundredths)}"
}

spec fn column_count(report: Report) -> Int {
  if has_essential_load(report) { 11 } else { 9 }
}

// The last cell, which names the old module's machines, is only tested.
pub spec fn is_row_for(report: Report, hour: Int, row: [Text]) -> Bool {
  demand = report.forecast.get(hour) else return false
  lineup = report.plan.chosen.lineups.get(hour) else return false
  burns = report.table.hours.get(hour) else return false
  before = report.plan.chosen.lineups.get(hour - 1) else report.rules.initial_lineup()
  row.size == column_count(report)
    and row[0] == "{demand.time}"
    and row[1] == "{demand.load_kw}"
    and (every machine in 0..machine_count { is_word_for(report, machine, hour, row[2 + machine]) })
    and shows_kw_or_dash(row[5], lack(report, hour))
    and (not has_essential_load(report)
      or (shows_kw_or_dash(row[6], essential(report, hour))
        and shows_kw_or_dash(row[7], at_risk(report, hour))))
    and shows_litres(
      row[row.size - 3],
      burns[lineup].running.units + start_fuel(report.table, before, lineup),
    )
    and row[row.size - 2] == "{burns[lineup].boiler}"
}

pub spec fn name_of(report: Report, machine: Machine) -> [u8] {
  printf.replace_control_chars(report.station.generators[machine].name)
}

// Each machine's words are below its own name, and there's a row for each hour, in order.
pub spec fn are_hourly_rows(report: Report, rows: [List<Text>]) -> Bool {
  rows.size == report.forecast.size + 1
    and rows[0].size == column_count(report)
    and (every machine in 0..machine_count { rows[0][2 + machine] == name_of(report, machine) })
    and every hour in 0..report.forecast.size { is_row_for(report, hour, rows[hour + 1]) }
}

spec fn shows_usage(row: [Text], title: [u8], usage: Usage) -> Bool {
  row.size == 5
    and row[0] == title
    and row[1] == "{usage.running}"
    and row[2] == "{usage.starting}"
    and row[3] == "{usage.boiler}"
    and shows_litres(row[4], usage.exact_total())
}

pub spec fn are_total_rows(report: Report, rows: [List<Text>]) -> Bool {
  rows.size == 3
    and shows_usage(rows[1], "This schedule", report.plan.chosen.usage)
    and shows_usage(rows[2], "Old module", report.plan.old_schedule.usage)
}

// The names of the machines that are on, joined by +, or a dash for none.
pub spec fn names_words(report: Report, first: Bool, second: Bool, third: Bool) -> [u8] {
  a = name_of(report, 0)
  b = name_of(report, 1)
  c = name_of(report, 2)
  match (first, second, third) {
    (false, false, false) => "-"
    (true, false, false) => a
    (false, true, false) => b
    (false, false, true) => c
    (true, true, false) => a + "+" + b
    (true, false, true) => a + "+" + c
    (false, true, true) => b + "+" + c
    (true, true, true) => a + "+" + b + "+" + c
  }
}

pub spec fn list_words(report: Report, shortfalls: [Shortfall], risks: [Risk]) -> [u8] {
  short = if is_never_short(report) { [] } else { "\n" + cover_words(report, shortfalls) }
  if is_never_at_risk(report) { short } else { short + "\n" + protection_words(report, risks) }
}

// The rest of this file checks the words against the harm that they could do, for a technician who
// sees nothing else.

// Every hour of a machine's maintenance says so, and no other does. It's never shown as on in one.
pub proof fn words_respect_maintenance(report: Report, machine: Machine, hour: Size, word: [u8]) {
  require is_consistent(report),
    hour < report.forecast.size,
    is_word_for(report, machine, hour, word)

  spec is_serviced = is_due(report.station.generators[machine], report.forecast[hour].time.number())
  claim word.contains("maint") == is_serviced
  claim if is_serviced { word == "STOP/maint" or word == "maint" }

  valid_harms_no_machine(report.rules, report.station, report.forecast, report.plan.chosen.lineups)
  prove "maint".bytes.contains("maint") and "STOP/maint".bytes.contains("maint")
}

// Whether a machine is on after someone has acted on each START, STOP and STOP/maint, and on no
// other word.
spec fn is_left_on(was_on: Bool, words: [Text]) -> Bool {
  word = words.last() else return was_on
  if word == "STOP" or word == "STOP/maint" { return false }
  word == "START" or is_left_on(was_on, words[..words.size - 1])
}

// Doing that runs exactly the schedule that was chosen, so its rules and its fuel are what they
// get.
pub proof fn obeying_runs_the_schedule(report: Report, machine: Machine, words: [Text]) {
  require every hour, word in words { is_word_for(report, machine, hour, word) }
  decreases words.size

  spec was_on = report.station.generators[machine].running_for_hours is not none
  claim is_left_on(was_on, words) == is_running(report, machine, words.size - 1)

  if words.size > 0 {
    obeying_runs_the_schedule(report, machine, words[..words.size - 1])
  }
}

// Whichever machine trips, in whichever hour, either the others hold the essential load or a line
// for that hour gives at least the amount that's lost.
pub proof fn no_loss_goes_untold(report: Report, risks: [Risk], machine: Machine, hour: Size) {
  require are_risks(report, risks, report.forecast.size), hour < report.forecast.size

  spec lost = lost_if_trips(report, machine, hour)
  claim lost == 0 or risks.any(risk => risk.from <= hour < risk.until and risk.lost.units >= lost)
}

// The list's heading is true: in an hour that's at risk, every machine is running that may.
pub proof fn nothing_idles_while_at_risk(report: Report, hour: Size) {
  require is_consistent(report), hour < report.forecast.size, at_risk(report, hour) > 0
  claim is_flat_out(report.rules, hour, report.plan.chosen.lineups[hour])

  runs_only_available(report.rules, report.plan.chosen.lineups, hour)
}

// The text that the technician reads: the hourly schedule, both fuel totals, any shortfall and
// the trip cover, or else just the sheet of starts and stops. Either is followed by any warnings.
part sheet, warnings

import printf
import unicode
import ./forecast { Forecast }
import ./fuel { FuelTable, Usage }
import ./lineup { Lineup, Machine, has, machine_count }
import ./plan { Plan }
import ./rules { Breach, Rules }
import ./sheet_wording {
  are_switches, expected_sheet, expected_switch_line, expected_switch_lines, is_switch,
}
import ./station { Maintenance, Station }
import ./station_rules { serviced_when_due }
import ./supply { has_essential_load, is_consistent, is_never_at_risk, is_never_short }
import ./units { ClockHour, Kw }
import ./warnings_wording {
  expected_left_stopped_line, expected_past_job_line, expected_past_job_lines, is_left_stopped,
  is_next_maintenance,
}
import ./wording {
  are_hourly_rows, are_risks, are_shortfalls, are_total_rows, cover_words, is_row_for, is_shortfall,
  is_word_for, list_words, names_words, protection_words, risk_words, shortfall_words, trip_words,
}

pub data Report {
  station: read Station,
  forecast: read Forecast,
  rules: read Rules,
  table: read FuelTable,
  plan: read Plan,
}

// What's missing from the load plus the reserve in one hour, and how much of that is load.
pub data Shortfall { hour: Int, missing: Kw, shed: Kw }

pub fn Report.shortfalls(self) -> List<Shortfall> {
  proved require is_consistent(self)
  claim are_shortfalls(self, result)
  claim result.is_empty() == is_never_short(self)

  var shortfalls = List<Shortfall>()
  for hour, lineup in @plan.chosen.lineups {
    invariant every shortfall in shortfalls {
      shortfall.hour < hour and is_shortfall(self, shortfall)
    }

    missing = @rules.shortfall(hour, lineup)
    if missing > 0 {
      shortfalls.push(Shortfall { hour, missing, shed: max(missing - @station.reserve_kw, 0) })
    }
  }

  shortfalls
}

// A stretch of hours in which the same trip would lose the same load. `until` is the hour after it,
// and `worst_trip` is none if no machine is running.
pub data Risk { from: Int, until: Int, lost: Kw, worst_trip: Machine? }

pub fn Report.risks(self) -> List<Risk> {
  proved require is_consistent(self)
  claim are_risks(self, result, @forecast.size)
  claim result.is_empty() == is_never_at_risk(self)

  var risks = List<Risk>()
  for hour, lineup in @plan.chosen.lineups {
    invariant are_risks(self, risks, hour)

    lost = @rules.at_risk(hour, lineup)
    if lost == 0 { continue }
    worst_trip = @rules.worst_trip(lineup)
    if risks.last() is some(last)
        and last.until == hour
        and last.lost == lost
        and last.worst_trip == worst_trip {
      risks[risks.size - 1].until += 1
    } else {
      risks.push(Risk { from: hour, until: hour + 1, lost, worst_trip })
    }
  }

  risks
}

pub fn Report.text(self) -> Text {
  proved require is_consistent(self)
  claim last Report.hourly_table(self) returned hourly
    and last Report.totals_table(self) returned totals
    and last Report.verdict_line(self) returned verdict
    and result
      == hourly
        + "\n"
        + totals
        + "\n"
        + verdict
        + "\n"
        + cover_words(self, @shortfalls())
        + trip_words(self, @risks())

  sections: List<Text> = [
    @hourly_table(),
    @totals_table(),
    @verdict_line(),
    @shortfall_lines(@shortfalls()),
  ]
  sections.join("\n") + @trip_section(@risks())
}

// A name comes from a file, so it's kept from moving the terminal's cursor.
fn Report.name(self, machine: Machine) -> Text {
  printf.replace_control_chars(@station.generators[machine].name)
}

table status(ran_before: Bool, runs: Bool, is_in_maintenance: Bool) -> Str {
  false | true  | _     => "START"
  true  | true  | _     => "run"
  true  | false | true  => "STOP/maint"
  true  | false | false => "STOP"
  false | false | true  => "maint"
  false | false | false => "-"
}

fn Report.names_in(self, lineup: Lineup) -> Text {
  claim result == names_words(self, has(lineup, 0), has(lineup, 1), has(lineup, 2))

  var names = List<Text>()
  for machine in 0..machine_count {
    if has(lineup, machine) { names.push(@name(machine)) }
  }

  if names.is_empty() { "-" } else { names.join("+") }
}

fn Report.word(self, machine: Machine, hour: Size) -> Text {
  proved require is_consistent(self) and hour < @forecast.size
  claim is_word_for(self, machine, hour, result)

  proof serviced_when_due(
    @rules.machines[machine],
    @station.generators[machine],
    @forecast[0].time,
    hour,
  )
  status(
    has(@rules.lineup_before(@plan.chosen.lineups, hour), machine),
    has(@plan.chosen.lineups[hour], machine),
    @rules.machines[machine].is_in_maintenance(hour),
  )
}

fn kw_cell(power: Kw) -> Text {
  if power > 0 { "{power}" } else { "-" }
}

fn Report.hourly_row(self, hour: Size, shows_trips: Bool) -> List<Text> {
  proved require is_consistent(self) and hour < @forecast.size
  proved require shows_trips == has_essential_load(self)
  claim is_row_for(self, hour, result)

  lineup = @plan.chosen.lineups[hour]
  usage = @table.in_hour(hour, @rules.lineup_before(@plan.chosen.lineups, hour), lineup)
  engines = usage.running + usage.starting
  var row: List<Text> = [
    "{@forecast[hour].time}",
    "{@forecast[hour].load_kw}",
    @word(0, hour),
    @word(1, hour),
    @word(2, hour),
    kw_cell(@rules.shortfall(hour, lineup)),
  ]
  if shows_trips {
    row.append([kw_cell(@rules.essentials[hour]), kw_cell(@rules.at_risk(hour, lineup))])
  }

  row.append(["{engines}", "{usage.boiler}", @names_in(@plan.old_schedule.lineups[hour])])
  row
}

fn Report.hourly_table(self) -> Text {
  proved require is_consistent(self)
  claim any unicode.format_table(rows, _) returned laid_out {
    laid_out == result and are_hourly_rows(self, rows)
  }

  shows_trips = @rules.has_essential_load()
  var header: List<Text> = ["Hour", "Load kW", @name(0), @name(1), @name(2), "Short kW"]
  var alignments: List<unicode.Align> = [:left, :right, :left, :left, :left, :right]
  if shows_trips {
    header.append(["Essential kW", "At risk kW"])
    alignments.append([:right, :right])
  }

  header.append(["Engines L", "Boiler L", "Old module"])
  alignments.append([:right, :right, :left])

  var rows: List<List<Text>> = [header]
  for hour in 0..@forecast.size { rows.push(@hourly_row(hour, shows_trips)) }
  unicode.format_table(rows, alignments)
}

fn totals_row(title: Str, usage: Usage) -> List<Text> {
  [title, "{usage.running}", "{usage.starting}", "{usage.boiler}", "{usage.total()}"]
}

fn Report.totals_table(self) -> Text {
  claim any unicode.format_table(rows, _) returned laid_out {
    laid_out == result and are_total_rows(self, rows)
  }

  rows: List<List<Text>> = [
    ["Fuel in litres", "Running", "Starting", "Boiler", "Total"],
    totals_row("This schedule", @plan.chosen.usage),
    totals_row("Old module", @plan.old_schedule.usage),
  ]

  unicode.format_table(rows, [:left, :right, :right, :right, :right])
}

fn Report.describe(self, breach: Breach) -> Text {
  deed = match breach.fault {
    :runs_in_maintenance(machine) => "runs {@name(machine)} during its maintenance"
    :starts_too_near_maintenance(machine) => "starts {@name(machine)} too near its maintenance"
    :stops_too_soon(machine) => "stops {@name(machine)} before its minimum time"
    :avoidable_shortfall => "falls further short than it has to"
    :avoidable_risk => "leaves more essential load at risk than it has to"
  }

  "at {@forecast[breach.hour].time} it {deed}"
}

fn Report.verdict_line(self) -> Text {
  saving = @plan.old_schedule.usage.total() - @plan.chosen.usage.total()
  comparison = "This schedule burns {saving.abs()} L {if saving < 0 { "more" } else { "less" }}."
  match @plan.verdict {
    :old_is_kept =>
      "The old schedule is kept: it's valid, and the search found none that burns less.\n"
    :old_burns_more => "{comparison} The old one is valid too.\n"
    :old_is_invalid(breach) => "{comparison} The old one isn't valid: {@describe(breach)}.\n"
  }
}

fn Report.shortfall_line(self, shortfall: Shortfall) -> Text {
  claim result == shortfall_words(self, shortfall)

  part = if shortfall.shed > 0 {
    "{shortfall.shed} kW of it load that must be shed"
  } else {
    "all of it reserve"
  }

  "{@forecast[shortfall.hour].time}  {shortfall.missing} kW short, {part}\n"
}

fn Report.shortfall_lines(self, shortfalls: [Shortfall]) -> Text {
  claim result == cover_words(self, shortfalls)

  if shortfalls.is_empty() {
    return "The load and the reserve are covered in every hour.\n"
  }

  var lines = "SHORTFALL in {shortfalls.size.with_noun("hour", "hours")}, "
  lines.add("even with every machine running that may:\n")
  for shortfall in shortfalls { lines.add(@shortfall_line(shortfall)) }
  lines
}

fn Report.risk_line(self, risk: Risk) -> Text {
  claim result == risk_words(self, risk)

  cause = if risk.worst_trip is some(machine) {
    "if {@name(machine)} trips"
  } else {
    "with no machine running"
  }

  length = (risk.until - risk.from).with_noun("hour", "hours")
  "{@forecast[risk.from].time} for {length}  {risk.lost} kW lost {cause}\n"
}

fn Report.risk_lines(self, risks: [Risk]) -> Text {
  claim result == protection_words(self, risks)

  if risks.is_empty() { return "The essential load survives a trip in every hour.\n" }

  hour_count = risks.sum(risk => risk.until - risk.from)
  var lines = "AT RISK in {hour_count.with_noun("hour", "hours")}, "
  lines.add("even with every machine running that may:\n")
  for risk in risks { lines.add(@risk_line(risk)) }
  lines
}

// It begins with a blank line, and is empty if no hour has an essential load.
fn Report.trip_section(self, risks: [Risk]) -> Text {
  proved require is_consistent(self)
  claim result == trip_words(self, risks)

  ignoring_trips = @plan.ignoring_trips else return ""
  cost = @plan.chosen.usage.total() - ignoring_trips.usage.total()
  "\nTrip cover costs {cost} L.\n" + @risk_lines(risks)
}

// The report's lists of what's short and what's at risk, each after a blank line. The sheet has no
// room for them, but they have to be told. It's empty if there's nothing to list.
pub fn Report.lists(self) -> Text {
  proved require is_consistent(self)
  claim result == list_words(self, @shortfalls(), @risks())

  shortfalls = @shortfalls()
  risks = @risks()
  var lists = ""
  if not shortfalls.is_empty() { lists.add("\n" + @shortfall_lines(shortfalls)) }
  if not risks.is_empty() { lists.add("\n" + @risk_lines(risks)) }
  lists
}

// The report: the hourly schedule, both fuel totals, any shortfall and the trip cover.
// report_wording.stet has what it must say. The parts are the other texts that a Report can give.
part lists, sheet, warnings

import printf
import unicode
import ./forecast { Forecast }
import ./fuel { FuelTable, Usage }
import ./lineup { Lineup, Machine, has, machine_count }
import ./lists_wording {
  are_risks, are_shortfalls, expected_lists, expected_risk_line, expected_risk_lines,
  expected_shortfall_line, expected_shortfall_lines, is_shortfall,
}
import ./plan { Plan }
import ./report_wording {
  are_hourly_rows, are_total_rows, expected_names_in, expected_trip_section, is_row_for,
  is_word_for,
}
import ./rules { Breach, Rules }
import ./sheet_wording {
  are_switches, expected_sheet, expected_switch_line, expected_switch_lines, is_switch,
}
import ./station { Maintenance, Station }
import ./station_rules { serviced_when_due }
import ./supply { has_essential_load, is_consistent, is_never_at_risk, is_never_short }
import ./units { ClockHour, Kw }
import ./warnings_wording {
  expected_left_stopped_line, expected_past_job_line, expected_past_job_lines, is_left_stopped,
  is_next_maintenance,
}

pub data Report {
  station: read Station,
  forecast: read Forecast,
  rules: read Rules,
  table: read FuelTable,
  plan: read Plan,
}

pub fn Report.text(self) -> Text {
  proved require is_consistent(self)
  claim last Report.hourly_table(self) returned hourly
    and last Report.totals_table(self) returned totals
    and last Report.verdict_line(self) returned verdict
    and result
      == hourly
        + "\n"
        + totals
        + "\n"
        + verdict
        + "\n"
        + expected_shortfall_lines(self, @shortfalls())
        + expected_trip_section(self, @risks())

  sections: List<Text> = [
    @hourly_table(),
    @totals_table(),
    @verdict_line(),
    @shortfall_lines(@shortfalls()),
  ]
  sections.join("\n") + @trip_section(@risks())
}

// A name comes from a file, so it's kept from moving the terminal's cursor.
fn Report.name(self, machine: Machine) -> Text {
  printf.replace_control_chars(@station.generators[machine].name)
}

table status(ran_before: Bool, runs: Bool, is_in_maintenance: Bool) -> Str {
  false | true  | _     => "START"
  true  | true  | _     => "run"
  true  | false | true  => "STOP/maint"
  true  | false | false => "STOP"
  false | false | true  => "maint"
  false | false | false => "-"
}

fn Report.names_in(self, lineup: Lineup) -> Text {
  claim result == expected_names_in(self, has(lineup, 0), has(lineup, 1), has(lineup, 2))

  var names = List<Text>()
  for machine in 0..machine_count {
    if has(lineup, machine) { names.push(@name(machine)) }
  }

  if names.is_empty() { "-" } else { names.join("+") }
}

fn Report.word(self, machine: Machine, hour: Size) -> Text {
  proved require is_consistent(self) and hour < @forecast.size
  claim is_word_for(self, machine, hour, result)

  proof serviced_when_due(
    @rules.machines[machine],
    @station.generators[machine],
    @forecast[0].time,
    hour,
  )
  status(
    has(@rules.lineup_before(@plan.chosen.lineups, hour), machine),
    has(@plan.chosen.lineups[hour], machine),
    @rules.machines[machine].is_in_maintenance(hour),
  )
}

fn kw_cell(power: Kw) -> Text {
  if power > 0 { "{power}" } else { "-" }
}

fn Report.hourly_row(self, hour: Size, shows_trips: Bool) -> List<Text> {
  proved require is_consistent(self) and hour < @forecast.size
  proved require shows_trips == has_essential_load(self)
  claim is_row_for(self, hour, result)

  lineup = @plan.chosen.lineups[hour]
  usage = @table.in_hour(hour, @rules.lineup_before(@plan.chosen.lineups, hour), lineup)
  engines = usage.running + usage.starting
  var row: List<Text> = [
    "{@forecast[hour].time}",
    "{@forecast[hour].load_kw}",
    @word(0, hour),
    @word(1, hour),
    @word(2, hour),
    kw_cell(@rules.shortfall(hour, lineup)),
  ]
  if shows_trips {
    row.append([kw_cell(@rules.essentials[hour]), kw_cell(@rules.at_risk(hour, lineup))])
  }

  row.append(["{engines}", "{usage.boiler}", @names_in(@plan.old_schedule.lineups[hour])])
  row
}

fn Report.hourly_table(self) -> Text {
  proved require is_consistent(self)
  claim any unicode.format_table(rows, _) returned laid_out {
    laid_out == result and are_hourly_rows(self, rows)
  }

  shows_trips = @rules.has_essential_load()
  var header: List<Text> = ["Hour", "Load kW", @name(0), @name(1), @name(2), "Short kW"]
  var alignments: List<unicode.Align> = [:left, :right, :left, :left, :left, :right]
  if shows_trips {
    header.append(["Essential kW", "At risk kW"])
    alignments.append([:right, :right])
  }

  header.append(["Engines L", "Boiler L", "Old module"])
  alignments.append([:right, :right, :left])

  var rows: List<List<Text>> = [header]
  for hour in 0..@forecast.size { rows.push(@hourly_row(hour, shows_trips)) }
  unicode.format_table(rows, alignments)
}

fn totals_row(title: Str, usage: Usage) -> List<Text> {
  [title, "{usage.running}", "{usage.starting}", "{usage.boiler}", "{usage.total()}"]
}

fn Report.totals_table(self) -> Text {
  claim any unicode.format_table(rows, _) returned laid_out {
    laid_out == result and are_total_rows(self, rows)
  }

  rows: List<List<Text>> = [
    ["Fuel in litres", "Running", "Starting", "Boiler", "Total"],
    totals_row("This schedule", @plan.chosen.usage),
    totals_row("Old module", @plan.old_schedule.usage),
  ]

  unicode.format_table(rows, [:left, :right, :right, :right, :right])
}

fn Report.describe(self, breach: Breach) -> Text {
  deed = match breach.fault {
    :runs_in_maintenance(machine) => "runs {@name(machine)} during its maintenance"
    :starts_too_near_maintenance(machine) => "starts {@name(machine)} too near its maintenance"
    :stops_too_soon(machine) => "stops {@name(machine)} before its minimum time"
    :avoidable_shortfall => "falls further short than it has to"
    :avoidable_risk => "leaves more essential load at risk than it has to"
  }

  "at {@forecast[breach.hour].time} it {deed}"
}

fn Report.verdict_line(self) -> Text {
  saving = @plan.old_schedule.usage.total() - @plan.chosen.usage.total()
  comparison = "This schedule burns {saving.abs()} L {if saving < 0 { "more" } else { "less" }}."
  match @plan.verdict {
    :old_is_kept =>
      "The old schedule is kept: it's valid, and the search found none that burns less.\n"
    :old_burns_more => "{comparison} The old one is valid too.\n"
    :old_is_invalid(breach) => "{comparison} The old one isn't valid: {@describe(breach)}.\n"
  }
}

// It begins with a blank line, and is empty if no hour has an essential load.
fn Report.trip_section(self, risks: [Risk]) -> Text {
  proved require is_consistent(self)
  claim result == expected_trip_section(self, risks)

  ignoring_trips = @plan.ignoring_trips else return ""
  cost = @plan.chosen.usage.total() - ignoring_trips.usage.total()
  "\nTrip cover costs {cost} L.\n" + @risk_lines(risks)
}

// What the lists of shortfalls and risks have to say, for the claims. It calls none of the code in
// lists.stet.
import ./lineup { Machine }
import ./report { Report, Risk, Shortfall }
import ./report_wording { expected_name, in_hours }
import ./rules { is_flat_out }
import ./supply {
  at_risk, is_consistent, is_never_at_risk, is_never_short, lack, lost_if_trips, overload,
  worst_trip_in,
}
import ./validity { runs_only_available }

pub spec fn is_shortfall(report: Report, shortfall: Shortfall) -> Bool {
  0 <= shortfall.hour < report.forecast.size
    and shortfall.missing.units == lack(report, shortfall.hour) > 0
    and shortfall.shed.units == max(overload(report, shortfall.hour), 0)
}

// Every hour that isn't covered is listed once, in order, and no other hour is.
pub spec fn are_shortfalls(report: Report, shortfalls: [Shortfall]) -> Bool {
  (every shortfall in shortfalls { is_shortfall(report, shortfall) })
    and (every index in 1..shortfalls.size { shortfalls[index - 1].hour < shortfalls[index].hour })
    and every hour in 0..report.forecast.size {
      if lack(report, hour) > 0 { shortfalls.any(shortfall => shortfall.hour == hour) }
    }
}

pub spec fn expected_shortfall_line(report: Report, shortfall: Shortfall) -> [u8] {
  demand = report.forecast.get(shortfall.hour) else return []
  opening = "{demand.time}  {shortfall.missing} kW short, "
  if shortfall.shed > 0 {
    opening + "{shortfall.shed} kW of it load that must be shed\n"
  } else {
    opening + "all of it reserve\n"
  }
}

pub spec fn expected_shortfall_lines(report: Report, shortfalls: [Shortfall]) -> [u8] {
  if shortfalls.is_empty() {
    return "The load and the reserve are covered in every hour.\n"
  }

  "SHORTFALL in "
    + in_hours(shortfalls.size)
    + ", even with every machine running that may:\n"
    + shortfalls.flat_map(shortfall => expected_shortfall_line(report, shortfall))
}

spec fn is_risk(report: Report, risk: Risk) -> Bool {
  0 <= risk.from < risk.until and risk.lost > 0 and every hour in risk.from..risk.until {
    at_risk(report, hour) == risk.lost.units and worst_trip_in(report, hour) == risk.worst_trip
  }
}

// They're in order, and couldn't share a line.
spec fn are_apart(earlier: Risk, later: Risk) -> Bool {
  earlier.until < later.from
    or (earlier.until == later.from
      and (earlier.lost != later.lost or earlier.worst_trip != later.worst_trip))
}

spec fn hours_listed(risks: [Risk]) -> Int { risks.sum(risk => risk.until - risk.from) }

spec fn hours_at_risk(report: Report, hours: Int) -> Int {
  if hours <= 0 { return 0 }
  hours_at_risk(report, hours - 1) + if at_risk(report, hours - 1) > 0 { 1 } else { 0 }
}

// Of the first `hours` hours, each that's at risk is in one line, and no other hour is.
pub spec fn are_risks(report: Report, risks: [Risk], hours: Int) -> Bool {
  (every risk in risks { is_risk(report, risk) and risk.until <= hours })
    and (every index in 1..risks.size { are_apart(risks[index - 1], risks[index]) })
    and hours_listed(risks) == hours_at_risk(report, hours)
    and every hour in 0..hours {
      if at_risk(report, hour) > 0 { risks.any(risk => risk.from <= hour < risk.until) }
    }
}

pub spec fn expected_risk_line(report: Report, risk: Risk) -> [u8] {
  demand = report.forecast.get(risk.from) else return []
  opening = "{demand.time} for " + in_hours(risk.until - risk.from) + "  {risk.lost} kW lost "
  if risk.worst_trip is some(machine) {
    opening + "if " + expected_name(report, machine) + " trips\n"
  } else {
    opening + "with no machine running\n"
  }
}

pub spec fn expected_risk_lines(report: Report, risks: [Risk]) -> [u8] {
  if risks.is_empty() { return "The essential load survives a trip in every hour.\n" }

  "AT RISK in "
    + in_hours(hours_listed(risks))
    + ", even with every machine running that may:\n"
    + risks.flat_map(risk => expected_risk_line(report, risk))
}

pub spec fn expected_lists(report: Report, shortfalls: [Shortfall], risks: [Risk]) -> [u8] {
  short = if is_never_short(report) {
    []
  } else {
    "\n" + expected_shortfall_lines(report, shortfalls)
  }

  if is_never_at_risk(report) { short } else { short + "\n" + expected_risk_lines(report, risks) }
}

// The rest of this file checks the lists against the harm that they could do, for a technician who
// sees nothing else.

// Whichever machine trips, in whichever hour, either the others hold the essential load or a line
// for that hour gives at least the amount that's lost.
pub proof fn no_loss_goes_untold(report: Report, risks: [Risk], machine: Machine, hour: Size) {
  require are_risks(report, risks, report.forecast.size), hour < report.forecast.size

  spec lost = lost_if_trips(report, machine, hour)
  claim lost == 0 or risks.any(risk => risk.from <= hour < risk.until and risk.lost.units >= lost)
}

// The list's heading is true: in an hour that's at risk, every machine is running that may.
pub proof fn nothing_idles_while_at_risk(report: Report, hour: Size) {
  require is_consistent(report), hour < report.forecast.size, at_risk(report, hour) > 0
  claim is_flat_out(report.rules, hour, report.plan.chosen.lineups[hour])

  runs_only_available(report.rules, report.plan.chosen.lineups, hour)
}

// What the report has to say, for the claims. It's worked out from the station's own figures and
// the forecast, and calls none of the code in report.stet.
import ./lineup { Machine }
import ./report { Report, Shortfall }
import ./station_rules { are_rules_of, is_on }
import ./validity { is_valid }

// Its parts are all about the same station and forecast.
pub spec fn is_consistent(report: Report) -> Bool {
  are_rules_of(report.rules, report.station, report.forecast)
    and is_valid(report.rules, report.plan.chosen.lineups)
}

spec fn is_running(report: Report, machine: Machine, hour: Int) -> Bool {
  is_on(report.station, report.plan.chosen.lineups, machine, hour)
}

spec fn supply_from(report: Report, machine: Machine, hour: Int) -> Int {
  if is_running(report, machine, hour) {
    report.station.generators[machine].rating_kw.units
  } else {
    0
  }
}

// How far the load alone is above the running machines' ratings, in tenths of a kW.
spec fn overload(report: Report, hour: Int) -> Int {
  demand = report.forecast.get(hour) else return 0
  demand.load_kw.units
    - supply_from(report, 0, hour)
    - supply_from(report, 1, hour)
    - supply_from(report, 2, hour)
}

// The same for the load plus the reserve.
spec fn lack(report: Report, hour: Int) -> Int {
  overload(report, hour) + report.station.reserve_kw.units
}

pub spec fn is_covered(report: Report) -> Bool {
  every hour in 0..report.forecast.size { lack(report, hour) <= 0 }
}

pub spec fn is_shortfall(report: Report, shortfall: Shortfall) -> Bool {
  0 <= shortfall.hour < report.forecast.size
    and shortfall.missing.units == lack(report, shortfall.hour) > 0
    and shortfall.shed.units == max(overload(report, shortfall.hour), 0)
}

// Every hour that isn't covered is listed once, in order, and no other hour is.
pub spec fn are_shortfalls(report: Report, shortfalls: [Shortfall]) -> Bool {
  (every shortfall in shortfalls { is_shortfall(report, shortfall) })
    and (every index in 1..shortfalls.size { shortfalls[index - 1].hour < shortfalls[index].hour })
    and every hour in 0..report.forecast.size {
      if lack(report, hour) > 0 { shortfalls.any(shortfall => shortfall.hour == hour) }
    }
}

pub spec fn shortfall_words(report: Report, shortfall: Shortfall) -> [u8] {
  demand = report.forecast.get(shortfall.hour) else return []
  opening = "{demand.time}  {shortfall.missing} kW short, "
  if shortfall.shed > 0 {
    opening + "{shortfall.shed} kW of it load that must be shed\n"
  } else {
    opening + "all of it reserve\n"
  }
}

pub spec fn cover_words(report: Report, shortfalls: [Shortfall]) -> [u8] {
  if shortfalls.is_empty() {
    return "The load and the reserve are covered in every hour.\n"
  }

  hours = if shortfalls.size == 1 {
    "1 hour"
  } else {
    decimal_with_commas(shortfalls.size) + " hours"
  }

  "SHORTFALL in "
    + hours
    + ", even with every machine running that may:\n"
    + shortfalls.flat_map(shortfall => shortfall_words(report, shortfall))
}

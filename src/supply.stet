// For the claims. What the chosen schedule supplies in each hour, and so what's short or at risk.
// It's worked out from the station's own figures and the forecast, and calls none of the code that
// prints it.
import ./lineup { Machine }
import ./report { Report }
import ./station_rules { are_rules_of, essential_in, held_in_a_trip, is_on }
import ./validity { is_valid }

// Its parts are all about the same station and forecast.
pub spec fn is_consistent(report: Report) -> Bool {
  are_rules_of(report.rules, report.station, report.forecast)
    and is_valid(report.rules, report.plan.chosen.lineups)
    and (report.plan.ignoring_trips is not none) == has_essential_load(report)
}

pub spec fn is_running(report: Report, machine: Machine, hour: Int) -> Bool {
  is_on(report.station, report.plan.chosen.lineups, machine, hour)
}

spec fn supply_from(report: Report, machine: Machine, hour: Int) -> Int {
  if is_running(report, machine, hour) {
    report.station.generators[machine].rating_kw.units
  } else {
    0
  }
}

// How far the load alone is above the running machines' ratings, in tenths of a kW.
pub spec fn overload(report: Report, hour: Int) -> Int {
  demand = report.forecast.get(hour) else return 0
  demand.load_kw.units
    - supply_from(report, 0, hour)
    - supply_from(report, 1, hour)
    - supply_from(report, 2, hour)
}

// The same for the load plus the reserve.
pub spec fn lack(report: Report, hour: Int) -> Int {
  overload(report, hour) + report.station.reserve_kw.units
}

pub spec fn is_never_short(report: Report) -> Bool {
  every hour in 0..report.forecast.size { lack(report, hour) <= 0 }
}

pub spec fn essential(report: Report, hour: Int) -> Int {
  demand = report.forecast.get(hour) else return 0
  essential_in(report.station, demand)
}

pub spec fn has_essential_load(report: Report) -> Bool {
  any hour in 0..report.forecast.size { essential(report, hour) > 0 }
}

spec fn hold_from(report: Report, machine: Machine, hour: Int) -> Int {
  if is_running(report, machine, hour) {
    held_in_a_trip(report.station.generators[machine])
  } else {
    0
  }
}

// It's running, no other running machine holds more, and none before it holds as much. So with no
// machine running, there's none.
pub spec fn worst_trip_in(report: Report, hour: Int) -> Machine? {
  a = hold_from(report, 0, hour)
  b = hold_from(report, 1, hour)
  c = hold_from(report, 2, hour)
  if c > a and c > b { 2 } else if b > a { 1 } else if a > 0 { 0 } else { none }
}

// The essential load that the other running machines can't hold, in tenths of a kW.
pub spec fn lost_if_trips(report: Report, machine: Machine, hour: Int) -> Int {
  all = hold_from(report, 0, hour) + hold_from(report, 1, hour) + hold_from(report, 2, hour)
  max(essential(report, hour) - (all - hold_from(report, machine, hour)), 0)
}

pub spec fn at_risk(report: Report, hour: Int) -> Int {
  worst = worst_trip_in(report, hour) else return essential(report, hour)
  lost_if_trips(report, worst, hour)
}

pub spec fn is_never_at_risk(report: Report) -> Bool {
  every hour in 0..report.forecast.size { at_risk(report, hour) <= 0 }
}

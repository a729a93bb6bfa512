// Proves that obeying one schedule and then planning the next does no harm, unless a machine was
// left stopped. That's why the warning of it is enough.
import ./lineup { Machine, machine_count }
import ./machine { Limits }
import ./report { Report }
import ./station { Generator }
import ./station_rules { serviced_when_due }
import ./supply { at_risk, is_consistent, is_running, lack }
import ./validity { has_room, is_available, is_serviced, runs_only_available }
import ./warnings_wording { is_left_stopped }

// `longer` is for the same station from the same hour, and goes on past the end of `report`. `next`
// takes over at that end, once `report` has been obeyed.
spec fn is_planned_on(report: Report, next: Report, longer: Report) -> Bool {
  identical(longer.station, report.station)
    and longer.forecast[0].time == report.forecast[0].time
    and longer.forecast.size == report.forecast.size + next.forecast.size
    and (every hour, demand in next.forecast {
      identical(demand, longer.forecast[report.forecast.size + hour])
    })
    and next.station.reserve_kw == report.station.reserve_kw
    and next.station.essential_kw == report.station.essential_kw
    and every machine in 0..machine_count {
      before = report.station.generators[machine]
      after = next.station.generators[machine]
      identical(after, Generator { ..before, running_for_hours: after.running_for_hours })
        and is_running(next, machine, -1) == is_running(report, machine, report.forecast.size - 1)
    }
}

// If no machine is left stopped, no hour of the next forecast is shorter, or has more at risk, than
// it would with one longer forecast.
pub proof fn planning_again_loses_nothing(
  report: Report,
  next: Report,
  longer: Report,
  hour: Size,
) {
  require is_consistent(report), is_consistent(next), is_consistent(longer)
  require is_planned_on(report, next, longer), hour < next.forecast.size
  require every machine in 0..machine_count { not is_left_stopped(report, machine) }

  spec same_hour = report.forecast.size + hour
  claim lack(next, hour) <= max(lack(longer, same_hour), 0)
  claim at_risk(next, hour) <= at_risk(longer, same_hour)

  runs_only_available(longer.rules, longer.plan.chosen.lineups, same_hour)
  stays_available(report, next, longer, 0, hour)
  stays_available(report, next, longer, 1, hour)
  stays_available(report, next, longer, 2, hour)
}

// Whenever the longer forecast could run this machine, so can the next one.
proof fn stays_available(
  report: Report,
  next: Report,
  longer: Report,
  machine: Machine,
  hour: Size,
) {
  require is_consistent(report), is_consistent(next), is_consistent(longer)
  require is_planned_on(report, next, longer), not is_left_stopped(report, machine)
  decreases hour

  claim if is_available(longer.rules.machines[machine], report.forecast.size + hour) {
    is_available(next.rules.machines[machine], hour)
  }

  count = report.forecast.size
  in_next = next.rules.machines[machine]
  in_longer = longer.rules.machines[machine]
  prove is_shifted(in_next, in_longer, count)
  prove has_room(in_next, hour) == has_room(in_longer, count + hour)
  prove is_serviced(in_next, hour) == is_serviced(in_longer, count + hour)
  if hour > 0 {
    stays_available(report, next, longer, machine, hour - 1)
  } else {
    serviced_when_due(in_longer, report.station.generators[machine], report.forecast[0].time, count)
  }
}

// They're one machine's limits, but `later` counts its hours from `earlier`'s hour `by_hours`.
spec fn is_shifted(later: Limits, earlier: Limits, by_hours: Int) -> Bool {
  later.min_hours == earlier.min_hours
    and later.maintenance.size == earlier.maintenance.size
    and every index in 0..later.maintenance.size {
      later.maintenance[index].from + by_hours == earlier.maintenance[index].from
        and later.maintenance[index].until + by_hours == earlier.maintenance[index].until
    }
}

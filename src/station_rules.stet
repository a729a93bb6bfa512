// For the claims. The search and validity.stet work on `Rules`, which count hours from the first of
// the forecast. This ties those to the station's own figures and clock times, and says what a valid
// schedule means in those terms. It calls none of the code that it judges.
import ./forecast { Demand, Forecast }
import ./lineup { Lineup, Machine, has, machine_count }
import ./machine { Limits }
import ./rules { Rules }
import ./station { Generator, Station }
import ./units { ClockHour }
import ./validity { is_serviced, is_valid }

// In tenths of a kW.
pub spec fn held_in_a_trip(generator: Generator) -> Int {
  if generator.trip_kw is some(some(figure)) { figure.units } else { generator.rating_kw.units }
}

// In tenths of a kW. The hour's own figure comes before the station's, and the load caps either.
pub spec fn essential_in(station: Station, demand: Demand) -> Int {
  figure = if demand.essential_kw is some(own) { own.units } else { station.essential_kw.units }
  if demand.load_kw.units < figure { demand.load_kw.units } else { figure }
}

pub spec fn are_limits_of(limits: Limits, generator: Generator, first: ClockHour) -> Bool {
  limits.rating == generator.rating_kw
    and limits.trip_rating.units == held_in_a_trip(generator)
    and limits.min_hours == generator.min_run_hours
    and limits.running_for == generator.running_for_hours
    and limits.maintenance.size == generator.maintenance.size
    and every index in 0..limits.maintenance.size {
      first.number() + limits.maintenance[index].from == generator.maintenance[index].from.number()
        and first.number() + limits.maintenance[index].until
          == generator.maintenance[index].until.number()
    }
}

pub spec fn are_rules_of(rules: Rules, station: Station, forecast: Forecast) -> Bool {
  (every machine in 0..machine_count {
    are_limits_of(rules.machines[machine], station.generators[machine], forecast[0].time)
  })
    and rules.needs.size == forecast.size
    and every hour in 0..forecast.size {
      rules.needs[hour].units == forecast[hour].load_kw.units + station.reserve_kw.units
        and rules.essentials[hour].units == essential_in(station, forecast[hour])
    }
}

// `time` is the number of a ClockHour.
pub spec fn is_due(generator: Generator, time: Int) -> Bool {
  any job in generator.maintenance { job.from.number() <= time < job.until.number() }
}

// It's running, and some hour of what's left of its minimum time is also an hour of maintenance.
pub spec fn is_trapped(generator: Generator, first: ClockHour) -> Bool {
  hours_run = generator.running_for_hours else return false
  free_at = first.number() + generator.min_run_hours - hours_run
  any job in generator.maintenance {
    max(job.from.number(), first.number()) < min(job.until.number(), free_at)
  }
}

pub spec fn is_impossible(station: Station, forecast: Forecast) -> Bool {
  any machine in 0..machine_count { is_trapped(station.generators[machine], forecast[0].time) }
}

// The rest of this file checks those definitions against the harm that they're there to prevent.

// An hour below 0 stands for the time before the forecast.
pub spec fn is_on(station: Station, schedule: [Lineup], machine: Machine, hour: Int) -> Bool {
  if hour < 0 {
    return station.generators[machine].running_for_hours is not none
  }

  hour < schedule.size and has(schedule[hour], machine)
}

// In this hour, the machine neither runs in its maintenance nor is stopped short of its minimum.
spec fn is_unharmed(
  station: Station,
  first: ClockHour,
  schedule: [Lineup],
  machine: Machine,
  hour: Int,
) -> Bool {
  generator = station.generators[machine]
  if is_on(station, schedule, machine, hour) { return not is_due(generator, first.number() + hour) }
  if generator.running_for_hours is some(hours_run) and hours_run + hour < generator.min_run_hours {
    return false
  }

  every start in 0..hour {
    if is_on(station, schedule, machine, start)
        and not is_on(station, schedule, machine, start - 1) {
      hour - start >= generator.min_run_hours
    }
  }
}

pub spec fn harms_no_machine(station: Station, first: ClockHour, schedule: [Lineup]) -> Bool {
  every hour in 0..schedule.size {
    every machine in 0..machine_count { is_unharmed(station, first, schedule, machine, hour) }
  }
}

pub proof fn serviced_when_due(limits: Limits, generator: Generator, first: ClockHour, hour: Int) {
  require are_limits_of(limits, generator, first)
  claim is_serviced(limits, hour) == is_due(generator, first.number() + hour)
}

pub proof fn valid_harms_no_machine(
  rules: Rules,
  station: Station,
  forecast: Forecast,
  schedule: [Lineup],
) {
  require are_rules_of(rules, station, forecast), is_valid(rules, schedule)
  claim harms_no_machine(station, forecast[0].time, schedule)

  prove every hour in 0..schedule.size {
    every machine in 0..machine_count {
      is_unharmed(station, forecast[0].time, schedule, machine, hour)
    }
  } by {
    serviced_when_due(rules.machines[machine], station.generators[machine], forecast[0].time, hour)
  }
}

// A refused station has no way out. The harm may come after the forecast ends, so this is about
// every schedule that goes on until the minimum times are up.
pub proof fn no_schedule_suits_a_refused_station(
  station: Station,
  forecast: Forecast,
  schedule: [Lineup],
) {
  require is_impossible(station, forecast)
  require every generator in station.generators { schedule.size >= generator.min_run_hours }
  claim not harms_no_machine(station, forecast[0].time, schedule)

  spec first = forecast[0].time
  prove every machine in 0..machine_count {
    if is_trapped(station.generators[machine], first) {
      not harms_no_machine(station, first, schedule)
    }
  } by {
    trapped_is_harmed(station, first, schedule, machine)
  }
}

proof fn trapped_is_harmed(
  station: Station,
  first: ClockHour,
  schedule: [Lineup],
  machine: Machine,
) {
  spec generator = station.generators[machine]

  require is_trapped(generator, first), schedule.size >= generator.min_run_hours

  claim not harms_no_machine(station, first, schedule)

  free_at = first.number() + generator.min_run_hours - (generator.running_for_hours else 0)
  prove every job in generator.maintenance {
    if max(job.from.number(), first.number()) < min(job.until.number(), free_at) {
      not is_unharmed(station, first, schedule, machine, max(job.from.number() - first.number(), 0))
    }
  }
}

// What makes a schedule valid. A schedule is a list with a lineup for each hour of the forecast.
import ./forecast { Forecast }
import ./lineup { Lineup, Machine, has, lineup_where, machine_count, per_machine }
import ./machine { Limits }
import ./station { Name, Station }
import ./station_rules { are_rules_of, is_impossible, is_trapped }
import ./units { Kw, Power }
import ./validity {
  backup_of, commits, is_available, is_still_owed, is_valid, is_valid_until, meets_need, power_of,
  started_lately, starts, treats_well,
}

pub data Rules {
  machines: [Limits; machine_count],
  needs: List<Kw>,          // The load plus the reserve, in each hour.
  essentials: List<Power>,  // The load that has to survive a trip, in each hour.
} where machines.all(limits => limits.can_finish_run()) and essentials.size == needs.size

// No schedule can keep both this machine's minimum time and its maintenance.
pub data Conflict { name: Name }

pub Conflict is Shown {
  fn text(self) -> Text {
    problem = "{@name} is running, and its maintenance begins before its minimum time is up"
    "{problem}. Move the maintenance, or raise its running_for_hours to cut only this run short"
  }
}

pub fn Rules.of(station: Station, forecast: Forecast) -> Rules {
  claim if succeeds { are_rules_of(result, station, forecast) }
  claim fails == is_impossible(station, forecast)
  claim if fails Conflict(conflict) {
    any generator in station.generators {
      generator.name == conflict.name and is_trapped(generator, forecast[0].time)
    }
  }

  machines = per_machine(machine => Limits.of(station.generators[machine], forecast[0].time))
  for machine, limits in machines {
    if not limits.can_finish_run() { fail Conflict { name: station.generators[machine].name } }
  }

  Rules {
    machines,
    needs: forecast.map(demand => demand.load_kw + station.reserve_kw),
    essentials: forecast.map(demand => demand.essential_load(station.essential_kw)),
  }
}

pub fn Rules.hour_count(self) -> Size { @needs.size }

pub fn Rules.has_essential_load(self) -> Bool { @essentials.any(essential => essential > 0) }

// The same rules if no load were essential.
pub fn Rules.ignoring_trips(self) -> Rules {
  Rules { ..self, essentials: List.filled<Power>(@hour_count(), 0) }
}

// The machines that are running when the forecast begins.
pub fn Rules.initial_lineup(self) -> Lineup {
  claim every machine in 0..machine_count {
    has(result, machine) == (@machines[machine].running_for is not none)
  }

  lineup_where(machine => @machines[machine].was_running())
}

pub fn Rules.lineup_before(self, schedule: [Lineup], hour: Int) -> Lineup {
  if hour == 0 { @initial_lineup() } else { schedule[hour - 1] }
}

fn Rules.rating_in(self, lineup: Lineup, machine: Machine) -> Kw {
  if has(lineup, machine) { @machines[machine].rating } else { 0 }
}

pub fn Rules.capacity(self, lineup: Lineup) -> Kw {
  @rating_in(lineup, 0) + @rating_in(lineup, 1) + @rating_in(lineup, 2)
}

pub fn Rules.shortfall(self, hour: Int, lineup: Lineup) -> Kw {
  claim result.units == max(@needs[hour].units - power_of(self, lineup), 0)

  max(@needs[hour] - @capacity(lineup), 0)
}

fn Rules.trip_rating_in(self, lineup: Lineup, machine: Machine) -> Kw {
  if has(lineup, machine) { @machines[machine].trip_rating } else { 0 }
}

// The running machine whose loss would hurt most, or the first of equals. It's none if none runs.
pub fn Rules.worst_trip(self, lineup: Lineup) -> Machine? {
  var worst: Machine? = none
  for machine in 0..machine_count {
    if not has(lineup, machine) { continue }
    if worst is some(so_far) and @machines[so_far].trip_rating >= @machines[machine].trip_rating {
      continue
    }

    worst = machine
  }

  worst
}

// The essential load that would be lost in the worst trip.
pub fn Rules.at_risk(self, hour: Int, lineup: Lineup) -> Kw {
  claim result.units == max(@essentials[hour].units - backup_of(self, lineup), 0)

  worst = @worst_trip(lineup) else return @essentials[hour]
  all = @trip_rating_in(lineup, 0) + @trip_rating_in(lineup, 1) + @trip_rating_in(lineup, 2)
  others = all - @machines[worst].trip_rating
  max(@essentials[hour] - others, 0)
}

pub spec fn is_flat_out(rules: Rules, hour: Int, lineup: Lineup) -> Bool {
  has(lineup, 0) == is_available(rules.machines[0], hour)
    and has(lineup, 1) == is_available(rules.machines[1], hour)
    and has(lineup, 2) == is_available(rules.machines[2], hour)
}

// The schedule that runs every machine whenever it may. Running in one hour never keeps a machine
// from running in another, so in any hour no schedule has more power than this one, before a trip
// or after it.
pub fn Rules.flat_out(self) -> List<Lineup> {
  claim result.size == @needs.size
  claim every hour in 0..result.size { is_flat_out(self, hour, result[hour]) }

  var schedule = List<Lineup>()
  for hour in 0..@hour_count() {
    before = @lineup_before(schedule, hour)
    schedule.push(lineup_where(machine => @machines[machine].may_run(hour, has(before, machine))))
  }

  schedule
}

pub type Fault =
  | runs_in_maintenance(Machine)
  | starts_too_near_maintenance(Machine)
  | stops_too_soon(Machine)
  | avoidable_shortfall
  | avoidable_risk

pub data Breach { hour: Size, fault: Fault }

pub spec fn is_first_breach(rules: Rules, schedule: [Lineup], breach: Breach) -> Bool {
  commits(rules, schedule, breach.hour, breach.fault)
    and is_valid_until(rules, schedule, breach.hour)
}

fn Rules.is_start(self, schedule: [Lineup], machine: Machine, hour: Int) -> Bool {
  require 0 <= hour < schedule.size
  claim result == starts(self, schedule, machine, hour)

  has(schedule[hour], machine) and not has(@lineup_before(schedule, hour), machine)
}

fn Rules.is_in_minimum_time(self, schedule: [Lineup], machine: Machine, hour: Size) -> Bool {
  require hour < schedule.size
  claim result
    == (is_still_owed(@machines[machine], hour) or started_lately(self, schedule, machine, hour))

  limits = @machines[machine]
  earliest_start = max(hour + 1 - limits.min_hours, 0)
  hour < limits.hours_owed()
    or any start in earliest_start..hour { @is_start(schedule, machine, start) }
}

fn Rules.machine_fault(self, schedule: [Lineup], machine: Machine, hour: Size) -> Fault? {
  require hour < schedule.size
  claim (result is none) == treats_well(self, schedule, machine, hour)
  claim if result is some(fault) { commits(self, schedule, hour, fault) }

  limits = @machines[machine]
  if not has(schedule[hour], machine) {
    if @is_in_minimum_time(schedule, machine, hour) { :stops_too_soon(machine) } else { none }
  } else if limits.is_in_maintenance(hour) {
    :runs_in_maintenance(machine)
  } else if @is_start(schedule, machine, hour) and not limits.may_start(hour) {
    :starts_too_near_maintenance(machine)
  } else {
    none
  }
}

// Returns the earliest thing that's wrong with a schedule, or none if it's valid.
pub fn Rules.first_breach(self, schedule: [Lineup]) -> Breach? {
  require schedule.size == @hour_count()
  claim (result is none) == is_valid(self, schedule)
  claim if result is some(breach) { is_first_breach(self, schedule, breach) }

  flat_out = @flat_out()
  for hour, lineup in schedule {
    // No machine was mistreated in an earlier hour, so a fault that's found here is the first.
    invariant every done in 0..hour {
      every machine in 0..machine_count { treats_well(self, schedule, machine, done) }
    }

    for machine in 0..machine_count {
      if @machine_fault(schedule, machine, hour) is some(fault) { return Breach { hour, fault } }
    }

    if @shortfall(hour, lineup) > @shortfall(hour, flat_out[hour]) {
      return Breach { hour, fault: :avoidable_shortfall }
    }

    if @at_risk(hour, lineup) > @at_risk(hour, flat_out[hour]) {
      return Breach { hour, fault: :avoidable_risk }
    }
  }

  none
}

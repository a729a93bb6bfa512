// What it means for a schedule to be valid, for the claims. It's written from SPEC.md, apart from
// the code in rules.stet and machine.stet that it judges, and calls none of that code.
import ./lineup { Lineup, Machine, has, machine_count }
import ./machine { Limits }
import ./rules { Fault, Rules, is_flat_out }

// An hour below 0 stands for the time before the forecast.
pub spec fn runs(rules: Rules, schedule: [Lineup], machine: Machine, hour: Int) -> Bool {
  if hour < 0 { return rules.machines[machine].running_for is not none }
  hour < schedule.size and has(schedule[hour], machine)
}

pub spec fn starts(rules: Rules, schedule: [Lineup], machine: Machine, hour: Int) -> Bool {
  runs(rules, schedule, machine, hour) and not runs(rules, schedule, machine, hour - 1)
}

pub spec fn is_serviced(limits: Limits, hour: Int) -> Bool {
  any window in limits.maintenance { window.from <= hour < window.until }
}

// A run of the minimum length that begins at `start` overlaps no maintenance.
pub spec fn has_room(limits: Limits, start: Int) -> Bool {
  every window in limits.maintenance {
    window.until <= start or start + limits.min_hours <= window.from
  }
}

// In this hour, a run that began before the forecast is still short of its minimum time.
pub spec fn is_still_owed(limits: Limits, hour: Int) -> Bool {
  limits.running_for is some(hours) and hours + hour < limits.min_hours
}

pub spec fn started_lately(rules: Rules, schedule: [Lineup], machine: Machine, hour: Int) -> Bool {
  any start in 0..hour {
    starts(rules, schedule, machine, start) and hour < start + rules.machines[machine].min_hours
  }
}

// A machine that runs isn't in maintenance, nor started too near it. One that doesn't run has no
// minimum time left.
pub spec fn treats_well(rules: Rules, schedule: [Lineup], machine: Machine, hour: Int) -> Bool {
  limits = rules.machines[machine]
  if runs(rules, schedule, machine, hour) {
    not is_serviced(limits, hour)
      and (runs(rules, schedule, machine, hour - 1) or has_room(limits, hour))
  } else {
    not is_still_owed(limits, hour) and not started_lately(rules, schedule, machine, hour)
  }
}

pub spec fn keeps_machine_rules(rules: Rules, schedule: [Lineup]) -> Bool {
  schedule.size == rules.needs.size and every hour in 0..schedule.size {
    every machine in 0..machine_count { treats_well(rules, schedule, machine, hour) }
  }
}

// The machine could be started in this hour, or could have been running and go on.
pub spec fn is_available(limits: Limits, hour: Int) -> Bool {
  decreases hour + 1

  if hour < 0 { return limits.running_for is not none }
  has_room(limits, hour) or (is_available(limits, hour - 1) and not is_serviced(limits, hour))
}

// In tenths of a kW.
pub spec fn power(rules: Rules, first: Bool, second: Bool, third: Bool) -> Int {
  (if first { rules.machines[0].rating.units } else { 0 })
    + (if second { rules.machines[1].rating.units } else { 0 })
    + (if third { rules.machines[2].rating.units } else { 0 })
}

pub spec fn power_of(rules: Rules, lineup: Lineup) -> Int {
  power(rules, has(lineup, 0), has(lineup, 1), has(lineup, 2))
}

pub spec fn available_power(rules: Rules, hour: Int) -> Int {
  power(
    rules,
    is_available(rules.machines[0], hour),
    is_available(rules.machines[1], hour),
    is_available(rules.machines[2], hour),
  )
}

// The lineup supplies the load and the reserve, or else all the power that's available.
pub spec fn meets_need(rules: Rules, hour: Int, lineup: Lineup) -> Bool {
  0 <= hour < rules.needs.size
    and power_of(rules, lineup) >= min(rules.needs[hour].units, available_power(rules, hour))
}

// What these machines still hold once the strongest of them has tripped, in tenths of a kW.
spec fn backup(rules: Rules, first: Bool, second: Bool, third: Bool) -> Int {
  a = if first { rules.machines[0].trip_rating.units } else { 0 }
  b = if second { rules.machines[1].trip_rating.units } else { 0 }
  c = if third { rules.machines[2].trip_rating.units } else { 0 }
  min(b + c, min(a + c, a + b))
}

pub spec fn backup_of(rules: Rules, lineup: Lineup) -> Int {
  backup(rules, has(lineup, 0), has(lineup, 1), has(lineup, 2))
}

spec fn available_backup(rules: Rules, hour: Int) -> Int {
  backup(
    rules,
    is_available(rules.machines[0], hour),
    is_available(rules.machines[1], hour),
    is_available(rules.machines[2], hour),
  )
}

// After a trip the lineup holds the essential load, or else as much as the available machines
// would.
pub spec fn protects(rules: Rules, hour: Int, lineup: Lineup) -> Bool {
  0 <= hour < rules.essentials.size
    and backup_of(rules, lineup) >= min(rules.essentials[hour].units, available_backup(rules, hour))
}

// It would be valid if no load were essential.
pub spec fn is_valid_ignoring_trips(rules: Rules, schedule: [Lineup]) -> Bool {
  keeps_machine_rules(rules, schedule)
    and every hour in 0..schedule.size { meets_need(rules, hour, schedule[hour]) }
}

pub spec fn is_valid(rules: Rules, schedule: [Lineup]) -> Bool {
  is_valid_ignoring_trips(rules, schedule)
    and every hour in 0..schedule.size { protects(rules, hour, schedule[hour]) }
}

// The schedule really does this in that hour. Load at risk is only named if nothing else is wrong.
pub spec fn commits(rules: Rules, schedule: [Lineup], hour: Int, fault: Fault) -> Bool {
  0 <= hour < schedule.size and match fault {
    :runs_in_maintenance(machine) =>
      runs(rules, schedule, machine, hour) and is_serviced(rules.machines[machine], hour)
    :starts_too_near_maintenance(machine) =>
      starts(rules, schedule, machine, hour) and not has_room(rules.machines[machine], hour)
    :stops_too_soon(machine) =>
      not runs(rules, schedule, machine, hour) and not treats_well(rules, schedule, machine, hour)
    :avoidable_shortfall => not meets_need(rules, hour, schedule[hour])
    :avoidable_risk => not protects(rules, hour, schedule[hour])
      and meets_need(rules, hour, schedule[hour])
      and every machine in 0..machine_count { treats_well(rules, schedule, machine, hour) }
  }
}

// The first `hours` hours keep every rule: the machines', the need and trip cover.
pub spec fn is_valid_until(rules: Rules, schedule: [Lineup], hours: Int) -> Bool {
  hours <= schedule.size and every hour in 0..hours {
    meets_need(rules, hour, schedule[hour])
      and protects(rules, hour, schedule[hour])
      and every machine in 0..machine_count { treats_well(rules, schedule, machine, hour) }
  }
}

// The rest of this file checks those definitions against the harm that they're there to prevent.

// Whatever a valid schedule leaves short, so does every schedule that the machines can do.
pub proof fn no_shortfall_is_avoidable(rules: Rules, valid: [Lineup], rival: [Lineup], hour: Size) {
  require is_valid(rules, valid), keeps_machine_rules(rules, rival), hour < valid.size
  claim power_of(rules, valid[hour]) >= min(rules.needs[hour].units, power_of(rules, rival[hour]))

  // The rival has no more than the available power, because it only runs available machines.
  runs_only_available(rules, rival, hour)
}

// Whatever a valid schedule leaves at risk, so does every schedule that the machines can do.
pub proof fn no_risk_is_avoidable(rules: Rules, valid: [Lineup], rival: [Lineup], hour: Size) {
  require is_valid(rules, valid), keeps_machine_rules(rules, rival), hour < valid.size
  claim backup_of(rules, valid[hour])
    >= min(rules.essentials[hour].units, backup_of(rules, rival[hour]))

  runs_only_available(rules, rival, hour)
}

// In each hour, a valid schedule is exactly as short as one that takes no notice of trips.
pub proof fn trip_cover_adds_no_shortfall(
  rules: Rules,
  valid: [Lineup],
  ignoring_trips: [Lineup],
  hour: Size,
) {
  require is_valid(rules, valid), is_valid_ignoring_trips(rules, ignoring_trips), hour < valid.size

  spec need = rules.needs[hour].units
  claim max(need - power_of(rules, valid[hour]), 0)
    == max(need - power_of(rules, ignoring_trips[hour]), 0)

  runs_only_available(rules, valid, hour)
  runs_only_available(rules, ignoring_trips, hour)
}

pub proof fn runs_only_available(rules: Rules, schedule: [Lineup], hour: Int) {
  require keeps_machine_rules(rules, schedule)
  claim every machine in 0..machine_count {
    if runs(rules, schedule, machine, hour) { is_available(rules.machines[machine], hour) }
  }
}

// Each hour of the minimum time after a start is free of maintenance, even past the forecast, and
// the machine runs in each of them that the forecast has.
pub proof fn no_run_is_cut_short(
  rules: Rules,
  schedule: [Lineup],
  machine: Machine,
  start: Size,
  hour: Int,
) {
  require is_valid(rules, schedule), starts(rules, schedule, machine, start)
  require start <= hour < start + rules.machines[machine].min_hours
  claim not is_serviced(rules.machines[machine], hour)
  claim if hour < schedule.size { has(schedule[hour], machine) }
}

// So the rules never ask for the impossible: running flat out always keeps them.
pub proof fn flat_out_is_valid(rules: Rules, schedule: [Lineup]) {
  require schedule.size == rules.needs.size
  require every hour in 0..schedule.size { is_flat_out(rules, hour, schedule[hour]) }
  claim is_valid(rules, schedule)

  prove every hour in 0..schedule.size {
    every machine in 0..machine_count { treats_well(rules, schedule, machine, hour) }
  } by {
    flat_out_treats_well(rules, schedule, machine, hour)
  }
}

proof fn flat_out_treats_well(rules: Rules, schedule: [Lineup], machine: Machine, hour: Int) {
  require 0 <= hour < schedule.size
  require every at in 0..schedule.size { is_flat_out(rules, at, schedule[at]) }
  claim treats_well(rules, schedule, machine, hour)

  limits = rules.machines[machine]

  prove every start in 0..hour {
    if starts(rules, schedule, machine, start) and hour < start + limits.min_hours {
      is_available(limits, hour)
    }
  }
}

// Finds the valid schedule that burns least, by dynamic programming.
//
// All that matters about the past is which machines are running, and how long each still has to.
// So the search works back from the last hour, and finds the best lineup for every such state in
// every hour. Then it follows those choices forward from the state that the station is in.
part search_proof

import ./fuel { Burn, FuelTable, fuel_of, fuel_until, hour_fuel, start_fuel }
import ./lineup {
  Lineup, Machine, has, lineup_count, lineup_where, machine_count, per_lineup, per_machine,
}
import ./rules { Rules, is_flat_out }
import ./station { MinHours }
import ./units { Litres }
import ./validity {
  covers, flat_out_is_valid, has_room, is_serviced, is_still_owed, is_valid, runs, started_lately,
  starts, treats_well,
}

// For each machine, 0 if it's stopped. Otherwise it ran in the hour before, and the number is how
// many hours it's committed to, counting that one. So at 1 it's free to stop.
type Hold = Int where it >= 0
type State = [Hold; machine_count]

// What the rules allow in one hour, whatever came before.
data Stage {
  // The running and boiler fuel of each lineup, or none if it's ruled out.
  fuel: [Litres?; lineup_count],
  may_start: Lineup,
}

data Search {
  stages: List<Stage>,
  // The fuel to go from one lineup to another.
  starting: [[Litres; lineup_count]; lineup_count],
  // The minimum times. One that's longer than the forecast binds no more than its length does.
  spans: [MinHours; machine_count],
}

// The best lineup for an hour, and the fuel from then to the end of the forecast.
data Choice { lineup: Lineup, fuel: Litres }

fn fits_hour(rules: Rules, hour: Int, lineup: Lineup, machine: Machine) -> Bool {
  limits = rules.machines[machine]
  if has(lineup, machine) {
    not limits.is_in_maintenance(hour)
  } else {
    hour >= limits.hours_owed()
  }
}

fn Stage.of(rules: Rules, table: FuelTable, hour: Int, flat_out: Lineup) -> Stage {
  proved require hour >= 0 and is_flat_out(rules, hour, flat_out)
  claim result.models(rules, table, hour)

  Stage {
    fuel: per_lineup(lineup => {
      burn = table.hours[hour][lineup]
      is_allowed = rules.shortfall(hour, lineup) <= rules.shortfall(hour, flat_out)
        and every machine in 0..machine_count { fits_hour(rules, hour, lineup, machine) }
      if is_allowed { burn.running + burn.boiler } else { none }
    }),
    may_start: lineup_where(machine => rules.machines[machine].may_start(hour)),
  }
}

fn Search.of(rules: Rules, table: FuelTable) -> Search {
  claim result.models(rules, table)

  flat_out = rules.flat_out()
  longest_span = max(rules.hour_count(), 1)
  Search {
    stages: List.filled_by(flat_out.size, hour => Stage.of(rules, table, hour, flat_out[hour])),
    starting: per_lineup(before => per_lineup(after => table.starting(before, after))),
    spans: per_machine(machine => min(rules.machines[machine].min_hours, longest_span)),
  }
}

fn Search.state_count(self) -> Int { (@spans[0] + 1) * (@spans[1] + 1) * (@spans[2] + 1) }

fn Search.index_of(self, state: State) -> Int {
  (state[0] * (@spans[1] + 1) + state[1]) * (@spans[2] + 1) + state[2]
}

fn Search.state_at(self, index: Int) -> State {
  row = index / (@spans[2] + 1)
  [row / (@spans[1] + 1), row % (@spans[1] + 1), index % (@spans[2] + 1)]
}

// A run that began before the forecast is held to its minimum by the stages, and not by the state.
fn initial_state(running: Lineup) -> State {
  per_machine(machine => if has(running, machine) { 1 } else { 0 })
}

fn running_in(state: State) -> Lineup { lineup_where(machine => state[machine] > 0) }

fn Search.state_after(self, state: State, lineup: Lineup) -> State {
  per_machine(machine => {
    if not has(lineup, machine) {
      0
    } else if state[machine] == 0 {
      @spans[machine]
    } else {
      max(state[machine] - 1, 1)
    }
  })
}

fn Stage.allows_change(self, state: State, lineup: Lineup) -> Bool {
  every machine in 0..machine_count {
    if has(lineup, machine) {
      state[machine] > 0 or has(@may_start, machine)
    } else {
      state[machine] <= 1
    }
  }
}

// `later` has the least fuel from the next hour on, for each state. Like it, the result is none for
// a dead end, such as having stopped a machine that's needed when it can no longer be started.
fn Search.best_choice(self, hour: Int, state: State, later: [Litres?]) -> Choice? {
  proved require 0 <= hour < @stages.size and @fits(state) and @has_least(hour + 1, later)
  claim same_fuel(result?.fuel, @least(hour, state))
  claim if result is some(choice) { @is_best(hour, state, choice.lineup) }

  stage = @stages[hour]
  before = running_in(state)
  var best: Choice? = none
  for lineup in 0..lineup_count {
    invariant same_fuel(best?.fuel, @least_below(hour, state, lineup))
    invariant if best is some(choice) {
      same_fuel(choice.fuel, @least_with(hour, state, choice.lineup))
    }

    proof index_leads_back(self, @state_after(state, lineup))

    this_hour = stage.fuel[lineup] else continue
    if not stage.allows_change(state, lineup) { continue }
    rest = later[@index_of(@state_after(state, lineup))] else continue
    fuel = @starting[before][lineup] + this_hour + rest
    if best is some(so_far) and so_far.fuel <= fuel { continue }
    best = Choice { lineup, fuel }
  }

  best
}

// Marks a dead end among the choices, which take a byte each because there can be millions.
const dead_end: u8 = lineup_count

// Returns the best lineup for each hour and state.
fn Search.choices(self) -> List<List<u8>> {
  claim result.size == @stages.size
  claim every hour in 0..result.size { @has_best(hour, result[hour]) }
  claim every lineups in result {
    lineups.size <= @most_holds(0) * @most_holds(1) * @most_holds(2)
  }

  var choices = List.filled(@stages.size, List<u8>())
  var later = List.filled<Litres?>(@state_count(), Litres.units(0))
  for hour in reverse 0..@stages.size {
    // `later` has each state's least fuel for the hours that are done.
    invariant @has_least(hour, later)

    var lineups = List.filled(later.size, dead_end), fuel = List.filled<Litres?>(later.size, none)
    for index in 0..later.size {
      invariant every done in 0..index {
        same_fuel(fuel[done], @least(hour, @state_at(done)))
          and @is_best(hour, @state_at(done), lineups[done])
      }

      best = @best_choice(hour, @state_at(index), later) else continue
      lineups[index] = u8(best.lineup)
      fuel[index] = best.fuel
    }

    choices[hour] = lineups
    later = fuel
  }

  choices
}

pub fn cheapest(rules: Rules, table: FuelTable) -> List<Lineup> {
  require table.hours.size == rules.hour_count()
  claim is_valid(rules, result)
  claim every rival: List<Lineup> {
    if is_valid(rules, rival) {
      fuel_of(table, rules.initial_lineup(), result)
        <= fuel_of(table, rules.initial_lineup(), rival)
    }
  }

  search = Search.of(rules, table)

  // Running flat out is valid, so there's a way to the end from the first state.
  proof start_is_no_dead_end(search, rules, table, rules.flat_out())

  var schedule = List<Lineup>(), state = initial_state(rules.initial_lineup())
  for hour, lineups in search.choices() {
    invariant schedule.size == hour and state == search.reached(rules, schedule)

    // A best step never leads to a dead end.
    invariant search.least(hour, state) is not none

    prove search.has_best(hour, lineups)
    proof index_leads_back(search, state)

    // So the panic below can't happen.
    prove lineups[search.index_of(state)] != dead_end

    lineup = Lineup.of(lineups[search.index_of(state)])
      else panic("running flat out is always valid, so some schedule is")
    schedule.push(lineup)
    state = search.state_after(state, lineup)
  }

  proof best_steps_are_best(search, rules, table, schedule, schedule.size)
  prove every rival: List<Lineup> {
    if is_valid(rules, rival) {
      fuel_of(table, rules.initial_lineup(), schedule)
        <= fuel_of(table, rules.initial_lineup(), rival)
    }
  } by {
    none_burns_less(search, rules, table, rival, 0)
  }

  schedule
}

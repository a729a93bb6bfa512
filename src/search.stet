// Finds the valid schedule that burns least, by dynamic programming.
//
// All that matters about the past is which machines are running, and how long each still has to.
// So the search works back from the last hour, and finds the best lineup for every such state in
// every hour. Then it follows those choices forward from the state that the station is in.
part search_proof

import ./fuel { Burn, FuelTable, fuel_of, fuel_until, hour_fuel, start_fuel }
import ./lineup {
  Lineup, Machine, has, lineup_count, lineup_where, machine_count, per_lineup, per_machine,
}
import ./rules { Rules, is_flat_out }
import ./station { MinHours }
import ./units { Litres }
import ./validity {
  flat_out_is_valid, has_room, is_serviced, is_still_owed, is_valid, meets_need, protects, runs,
  started_lately, starts, treats_well,
}

// For each machine, 0 if it's stopped. Otherwise it ran in the hour before, and the number is how
// many hours of the forecast it's committed to, counting that one. So at 1 it's free to stop.
type Hold = Int where it >= 0
type State = [Hold; machine_count]

// What the rules allow in one hour, whatever came before.
data Stage {
  // The running and boiler fuel of each lineup, or none if it's ruled out.
  fuel: [Litres?; lineup_count],
  may_start: Lineup,
}

data Search {
  stages: List<Stage>,
  // The fuel to go from one lineup to another.
  starting: [[Litres; lineup_count]; lineup_count],
  min_hours: [MinHours; machine_count],
}

// Numbers the holds that one machine can have in one hour: 0, 1 and then a range. The `skipped`
// holds between them would need a start before the forecast.
data Axis { skipped: Size, size: Int } where size >= 2

// Numbers the states of one hour.
data Grid { axes: [Axis; machine_count] }

// The best lineup for an hour, and the fuel from then to the end of the forecast.
data Choice { lineup: Lineup, fuel: Litres }

fn fits_hour(rules: Rules, hour: Int, lineup: Lineup, machine: Machine) -> Bool {
  limits = rules.machines[machine]
  if has(lineup, machine) {
    not limits.is_in_maintenance(hour)
  } else {
    hour >= limits.hours_owed()
  }
}

fn Stage.of(rules: Rules, table: FuelTable, hour: Int, flat_out: Lineup) -> Stage {
  proved require hour >= 0 and is_flat_out(rules, hour, flat_out)
  claim result.models(rules, table, hour)

  Stage {
    fuel: per_lineup(lineup => {
      burn = table.hours[hour][lineup]
      is_allowed = rules.shortfall(hour, lineup) <= rules.shortfall(hour, flat_out)
        and rules.at_risk(hour, lineup) <= rules.at_risk(hour, flat_out)
        and every machine in 0..machine_count { fits_hour(rules, hour, lineup, machine) }
      if is_allowed { burn.running + burn.boiler } else { none }
    }),
    may_start: lineup_where(machine => rules.machines[machine].may_start(hour)),
  }
}

fn Search.of(rules: Rules, table: FuelTable) -> Search {
  claim result.models(rules, table)

  flat_out = rules.flat_out()
  Search {
    stages: List.filled_by(flat_out.size, hour => Stage.of(rules, table, hour, flat_out[hour])),
    starting: per_lineup(before => per_lineup(after => table.starting(before, after))),
    min_hours: per_machine(machine => rules.machines[machine].min_hours),
  }
}

// The hold that a start in this hour leads to. All the runs that outlast the forecast share one.
fn Search.span(self, hour: Size, machine: Machine) -> Hold {
  max(min(@min_hours[machine], @stages.size - hour), 1)
}

// The shortest hold above 1 is from a start in hour 0, and the longest from one in the hour before.
fn Search.axis(self, hour: Size, machine: Machine) -> Axis {
  skipped = max(@span(0, machine) - hour - 1, 0)
  Axis { skipped, size: @span(max(hour - 1, 0), machine) - skipped + 1 }
}

fn Search.grid(self, hour: Size) -> Grid {
  Grid { axes: per_machine(machine => @axis(hour, machine)) }
}

fn Axis.index_of(self, hold: Hold) -> Int {
  if hold <= 1 { hold } else { hold - @skipped }
}

fn Axis.hold_at(self, index: Size) -> Hold {
  if index <= 1 { index } else { index + @skipped }
}

fn Grid.size(self) -> Int { @axes[0].size * @axes[1].size * @axes[2].size }

fn Grid.index_of(self, state: State) -> Int {
  row = @axes[0].index_of(state[0]) * @axes[1].size + @axes[1].index_of(state[1])
  row * @axes[2].size + @axes[2].index_of(state[2])
}

fn Grid.state_at(self, index: Size) -> State {
  row = index / @axes[2].size
  [
    @axes[0].hold_at(row / @axes[1].size),
    @axes[1].hold_at(row % @axes[1].size),
    @axes[2].hold_at(index % @axes[2].size),
  ]
}

// A run that began before the forecast is held to its minimum by the stages, and not by the state.
fn initial_state(running: Lineup) -> State {
  per_machine(machine => if has(running, machine) { 1 } else { 0 })
}

fn running_in(state: State) -> Lineup { lineup_where(machine => state[machine] > 0) }

fn Search.state_after(self, hour: Size, state: State, lineup: Lineup) -> State {
  per_machine(machine => {
    if not has(lineup, machine) {
      0
    } else if state[machine] == 0 {
      @span(hour, machine)
    } else {
      max(state[machine] - 1, 1)
    }
  })
}

fn Stage.allows_change(self, state: State, lineup: Lineup) -> Bool {
  every machine in 0..machine_count {
    if has(lineup, machine) {
      state[machine] > 0 or has(@may_start, machine)
    } else {
      state[machine] <= 1
    }
  }
}

// `later` has the least fuel from the next hour on, for each state. Like it, the result is none for
// a dead end, such as having stopped a machine that's needed when it can no longer be started.
fn Search.best_choice(self, hour: Size, state: State, next: Grid, later: [Litres?]) -> Choice? {
  proved require hour < @stages.size and @grid(hour).has(state)
  proved require next == @grid(hour + 1) and @has_least(hour + 1, later)
  claim same_fuel(result?.fuel, @least(hour, state))
  claim if result is some(choice) { @is_best(hour, state, choice.lineup) }

  stage = @stages[hour]
  before = running_in(state)
  var best: Choice? = none
  for lineup in 0..lineup_count {
    invariant same_fuel(best?.fuel, @least_below(hour, state, lineup))
    invariant if best is some(choice) {
      same_fuel(choice.fuel, @least_with(hour, state, choice.lineup))
    }

    proof index_leads_back(next, @state_after(hour, state, lineup))

    this_hour = stage.fuel[lineup] else continue
    if not stage.allows_change(state, lineup) { continue }
    rest = later[next.index_of(@state_after(hour, state, lineup))] else continue
    fuel = @starting[before][lineup] + this_hour + rest
    if best is some(so_far) and so_far.fuel <= fuel { continue }
    best = Choice { lineup, fuel }
  }

  best
}

// Marks a dead end among the choices, which take a byte each because there can be millions.
const dead_end: u8 = lineup_count

// Returns the best lineup for each hour and state.
fn Search.choices(self) -> List<List<u8>> {
  claim result.size == @stages.size
  claim every hour in 0..result.size { @has_best(hour, result[hour]) }
  claim every lineups in result { lineups.size <= @most_states() }

  var choices = List.filled(@stages.size, List<u8>())
  var later = List.filled<Litres?>(@grid(@stages.size).size(), Litres.units(0))
  for hour in reverse 0..@stages.size {
    // `later` has each state's least fuel for the hours that are done.
    invariant @has_least(hour, later)

    proof grid_is_small(self, hour)

    grid = @grid(hour)
    next = @grid(hour + 1)
    var lineups = List.filled(grid.size(), dead_end), fuel = List.filled<Litres?>(grid.size(), none)
    for index in 0..grid.size() {
      invariant every done in 0..index {
        same_fuel(fuel[done], @least(hour, grid.state_at(done)))
          and @is_best(hour, grid.state_at(done), lineups[done])
      }

      best = @best_choice(hour, grid.state_at(index), next, later) else continue
      lineups[index] = u8(best.lineup)
      fuel[index] = best.fuel
    }

    choices[hour] = lineups
    later = fuel
  }

  choices
}

pub fn cheapest(rules: Rules, table: FuelTable) -> List<Lineup> {
  require table.hours.size == rules.hour_count()
  claim is_valid(rules, result)
  claim every rival: List<Lineup> {
    if is_valid(rules, rival) {
      fuel_of(table, rules.initial_lineup(), result)
        <= fuel_of(table, rules.initial_lineup(), rival)
    }
  }

  search = Search.of(rules, table)

  // Running flat out is valid, so there's a way to the end from the first state.
  proof start_is_no_dead_end(search, rules, table, rules.flat_out())

  var schedule = List<Lineup>(), state = initial_state(rules.initial_lineup())
  for hour, lineups in search.choices() {
    invariant schedule.size == hour and state == search.reached(rules, schedule)

    // A best step never leads to a dead end.
    invariant search.least(hour, state) is not none

    prove search.has_best(hour, lineups)
    grid = search.grid(hour)
    proof index_leads_back(grid, state)

    prove search.is_best(hour, state, lineups[grid.index_of(state)])

    // So the panic below can't happen.
    prove lineups[grid.index_of(state)] != dead_end

    lineup = Lineup.of(lineups[grid.index_of(state)])
      else panic("running flat out is always valid, so some schedule is")
    schedule.push(lineup)
    state = search.state_after(hour, state, lineup)
  }

  proof best_steps_are_best(search, rules, table, schedule, schedule.size)
  prove every rival: List<Lineup> {
    if is_valid(rules, rival) {
      fuel_of(table, rules.initial_lineup(), schedule)
        <= fuel_of(table, rules.initial_lineup(), rival)
    }
  } by {
    none_burns_less(search, rules, table, rival, 0)
  }

  schedule
}

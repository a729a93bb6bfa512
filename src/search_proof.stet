part of search

// Why `cheapest` is right. `least` is the recurrence that the search fills in. A schedule is valid
// exactly if the search allows each of its steps, so `least` is a bound on every valid schedule,
// and a schedule that always takes the best step is valid and meets that bound.

spec fn Axis.has(self, hold: Hold) -> Bool { hold <= 1 or 2 <= hold - @skipped < @size }

spec fn Grid.has(self, state: State) -> Bool {
  @axes[0].has(state[0]) and @axes[1].has(state[1]) and @axes[2].has(state[2])
}

// The fuel for one hour, or none if the search doesn't allow that step.
spec fn Search.step(self, hour: Int, state: State, lineup: Lineup) -> Int? {
  stage = try @stages.get(hour)
  fuel = try stage.fuel[lineup]
  if not stage.allows_change(state, lineup) { return none }
  @starting[running_in(state)][lineup].units + fuel.units
}

// The least fuel from this hour to the end.
spec fn Search.least(self, hour: Size, state: State) -> Int? {
  decreases (@stages.size - hour, lineup_count + 2)

  if hour >= @stages.size { 0 } else { @least_below(hour, state, lineup_count) }
}

// The same, if this hour's lineup is below `limit`.
spec fn Search.least_below(self, hour: Size, state: State, limit: Int) -> Int? {
  decreases (@stages.size - hour, limit + 1)

  if hour >= @stages.size or limit <= 0 or limit > lineup_count { return none }
  others = @least_below(hour, state, limit - 1)
  fuel = @least_with(hour, state, limit - 1) else return others
  if others is some(so_far) and so_far <= fuel { so_far } else { fuel }
}

// The same, if this hour's lineup is `lineup`.
spec fn Search.least_with(self, hour: Size, state: State, lineup: Lineup) -> Int? {
  decreases (@stages.size - hour, 0)

  if hour >= @stages.size { return none }
  (try @step(hour, state, lineup)) + (try @least(hour + 1, @state_after(hour, state, lineup)))
}

spec fn same_fuel(litres: Litres?, units: Int?) -> Bool {
  if litres is some(fuel) { units is some(exact) and exact == fuel.units } else { units is none }
}

spec fn Search.is_best(self, hour: Size, state: State, choice: Int) -> Bool {
  least = @least(hour, state) else return choice == dead_end
  0 <= choice < lineup_count and @least_with(hour, state, choice) is some(fuel) and fuel == least
}

spec fn Search.has_least(self, hour: Size, fuel: [Litres?]) -> Bool {
  fuel.size == @grid(hour).exact_size() and every index in 0..fuel.size {
    same_fuel(fuel[index], @least(hour, @grid(hour).state_at(index)))
  }
}

spec fn Search.has_best(self, hour: Size, lineups: [u8]) -> Bool {
  lineups.size == @grid(hour).exact_size() and every index in 0..lineups.size {
    @is_best(hour, @grid(hour).state_at(index), lineups[index])
  }
}

proof fn index_leads_back(grid: Grid, state: State) {
  require grid.has(state), grid.exact_size() <= Size.largest()
  claim 0 <= grid.index_of(state) < grid.exact_size()
  claim grid.state_at(grid.index_of(state)) == state
}

spec fn Grid.exact_size(self) -> Int { @axes[0].size * @axes[1].size * @axes[2].size }

// The most cases of one machine that an hour has to tell apart. It's stopped, free to stop, held to
// the end of the forecast, or held until some earlier hour. There are few such hours if the minimum
// time is short, and few again if it's near the forecast's length or beyond it.
spec fn Search.most_holds(self, machine: Machine) -> Int {
  3 + min(@min_hours[machine], max(@stages.size - @min_hours[machine], 0))
}

spec fn Search.most_states(self) -> Int { @most_holds(0) * @most_holds(1) * @most_holds(2) }

proof fn grid_is_small(search: Search, hour: Size) {
  claim search.grid(hour).exact_size() <= search.most_states()

  prove every machine in 0..machine_count {
    search.grid(hour).axes[machine].size <= search.most_holds(machine)
  }
}

proof fn least_is_a_bound(search: Search, hour: Size, state: State, lineup: Lineup, limit: Int) {
  require lineup < limit <= lineup_count
  decreases limit
  claim if search.least_with(hour, state, lineup) is some(fuel) {
    search.least_below(hour, state, limit) is some(least) and least <= fuel
  }

  if lineup < limit - 1 { least_is_a_bound(search, hour, state, lineup, limit - 1) }
}

spec fn suits_hour(rules: Rules, hour: Int, lineup: Lineup, machine: Machine) -> Bool {
  limits = rules.machines[machine]
  if has(lineup, machine) { not is_serviced(limits, hour) } else { not is_still_owed(limits, hour) }
}

spec fn Stage.models(self, rules: Rules, table: FuelTable, hour: Int) -> Bool {
  0 <= hour < table.hours.size
    and (every machine in 0..machine_count {
      has(@may_start, machine) == has_room(rules.machines[machine], hour)
    })
    and every lineup in 0..lineup_count {
      prices(@fuel[lineup], rules, table.hours[hour][lineup], hour, lineup)
    }
}

spec fn prices(fuel: Litres?, rules: Rules, burn: Burn, hour: Int, lineup: Lineup) -> Bool {
  is_allowed = meets_need(rules, hour, lineup)
    and protects(rules, hour, lineup)
    and suits_hour(rules, hour, lineup, 0)
    and suits_hour(rules, hour, lineup, 1)
    and suits_hour(rules, hour, lineup, 2)
  if fuel is some(litres) {
    is_allowed and litres.units == burn.running.units + burn.boiler.units
  } else {
    not is_allowed
  }
}

spec fn Search.models(self, rules: Rules, table: FuelTable) -> Bool {
  @stages.size == rules.needs.size
    and @has_minimums_of(rules)
    and (every hour in 0..@stages.size { @stages[hour].models(rules, table, hour) })
    and every before in 0..lineup_count {
      every after in 0..lineup_count {
        @starting[before][after].units == start_fuel(table, before, after)
      }
    }
}

spec fn Search.has_minimums_of(self, rules: Rules) -> Bool {
  every machine in 0..machine_count { @min_hours[machine] == rules.machines[machine].min_hours }
}

// The state that these hours of a schedule lead to.
spec fn Search.reached(self, rules: Rules, done: [Lineup]) -> State {
  claim @grid(done.size).has(result)

  last = done.last() else return initial_state(rules.initial_lineup())
  @state_after(done.size - 1, @reached(rules, done[..done.size - 1]), last)
}

// Unlike `is_valid_until`, this leaves out shortfalls and risk, which don't affect the state.
spec fn keeps_machine_rules_until(rules: Rules, schedule: [Lineup], hours: Int) -> Bool {
  every hour in 0..hours {
    every machine in 0..machine_count { treats_well(rules, schedule, machine, hour) }
  }
}

// A machine's part of the state counts down from its latest start.
proof fn state_counts_down(
  search: Search,
  rules: Rules,
  schedule: [Lineup],
  machine: Machine,
  hour: Int,
) {
  require search.has_minimums_of(rules), 0 <= hour <= schedule.size
  require keeps_machine_rules_until(rules, schedule, hour)
  decreases hour

  spec held = search.reached(rules, schedule[..hour])[machine]
  spec minimum = search.min_hours[machine]
  claim (held > 0) == runs(rules, schedule, machine, hour - 1)
  claim every start in 0..hour {
    if starts(rules, schedule, machine, start) {
      min(start + minimum, search.stages.size) - hour < max(held, 1)
    }
  }

  claim if held > 1 {
    any start in 0..hour {
      starts(rules, schedule, machine, start) and hour + held - 1 <= start + minimum
    }
  }

  if hour > 0 {
    state_counts_down(search, rules, schedule, machine, hour - 1)
  }
}

proof fn change_is_the_rule(
  search: Search,
  rules: Rules,
  schedule: [Lineup],
  machine: Machine,
  hour: Int,
) {
  require search.has_minimums_of(rules),
    0 <= hour < schedule.size,
    schedule.size == search.stages.size
  require keeps_machine_rules_until(rules, schedule, hour)

  spec held = search.reached(rules, schedule[..hour])[machine]
  claim (held > 0) == runs(rules, schedule, machine, hour - 1)
  claim (held > 1) == started_lately(rules, schedule, machine, hour)

  state_counts_down(search, rules, schedule, machine, hour)
}

spec fn is_valid_in(rules: Rules, schedule: [Lineup], hour: Int) -> Bool {
  0 <= hour < schedule.size
    and meets_need(rules, hour, schedule[hour])
    and protects(rules, hour, schedule[hour])
    and treats_well(rules, schedule, 0, hour)
    and treats_well(rules, schedule, 1, hour)
    and treats_well(rules, schedule, 2, hour)
}

// If no machine was mistreated before, the search allows a step exactly if the rules do, and at its
// true cost.
proof fn step_is_the_rule(
  search: Search,
  rules: Rules,
  table: FuelTable,
  schedule: [Lineup],
  hour: Int,
) {
  require search.models(rules, table), 0 <= hour < schedule.size, schedule.size == rules.needs.size
  require keeps_machine_rules_until(rules, schedule, hour)

  spec step = search.step(hour, search.reached(rules, schedule[..hour]), schedule[hour])
  claim (step is not none) == is_valid_in(rules, schedule, hour)
  claim if step is some(fuel) {
    fuel == hour_fuel(table, rules.initial_lineup(), schedule, hour)
  }

  claim search.reached(rules, schedule[..hour + 1])
    == search.state_after(hour, search.reached(rules, schedule[..hour]), schedule[hour])

  change_is_the_rule(search, rules, schedule, 0, hour)
  change_is_the_rule(search, rules, schedule, 1, hour)
  change_is_the_rule(search, rules, schedule, 2, hour)
}

proof fn none_burns_less(
  search: Search,
  rules: Rules,
  table: FuelTable,
  rival: [Lineup],
  hour: Int,
) {
  require search.models(rules, table), is_valid(rules, rival), 0 <= hour <= rival.size
  decreases rival.size - hour

  spec initial = rules.initial_lineup()
  claim search.least(hour, search.reached(rules, rival[..hour])) is some(least)
    and fuel_until(table, initial, rival, hour) + least <= fuel_of(table, initial, rival)

  if hour < rival.size {
    none_burns_less(search, rules, table, rival, hour + 1)
    step_is_the_rule(search, rules, table, rival, hour)
    least_is_a_bound(search, hour, search.reached(rules, rival[..hour]), rival[hour], lineup_count)
  }
}

spec fn Search.takes_best_steps(self, rules: Rules, schedule: [Lineup]) -> Bool {
  every hour in 0..schedule.size {
    @is_best(hour, @reached(rules, schedule[..hour]), schedule[hour])
  }
}

proof fn best_steps_are_best(
  search: Search,
  rules: Rules,
  table: FuelTable,
  schedule: [Lineup],
  hour: Int,
) {
  require search.models(rules, table), schedule.size == rules.needs.size, 0 <= hour <= schedule.size
  require search.takes_best_steps(rules, schedule)
  decreases hour
  claim keeps_machine_rules_until(rules, schedule, hour)
  claim every done in 0..hour { meets_need(rules, done, schedule[done]) }
  claim every done in 0..hour { protects(rules, done, schedule[done]) }
  claim search.least(hour, search.reached(rules, schedule[..hour])) is some(rest)
    and search.least(0, search.reached(rules, [])) is some(whole)
    and fuel_until(table, rules.initial_lineup(), schedule, hour) + rest == whole

  if hour > 0 {
    best_steps_are_best(search, rules, table, schedule, hour - 1)
    step_is_the_rule(search, rules, table, schedule, hour - 1)
  }
}

proof fn start_is_no_dead_end(search: Search, rules: Rules, table: FuelTable, flat_out: [Lineup]) {
  require search.models(rules, table), flat_out.size == rules.needs.size
  require every hour in 0..flat_out.size { is_flat_out(rules, hour, flat_out[hour]) }
  claim search.least(0, search.reached(rules, [])) is not none

  flat_out_is_valid(rules, flat_out)
  none_burns_less(search, rules, table, flat_out, 0)
}

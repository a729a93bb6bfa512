import random
import ./helpers { forecast_of, plain_station }
import ./rules { Conflict }
import ./small_model { SmallWorld, draw_small_world, every_schedule }

// Any one machine is enough for these two hours, and they all burn the same.
fn decide(proposed: [Lineup], old_lineups: [Lineup]) -> (List<Lineup>, Verdict) {
  var station = plain_station()
  station.generators[2].min_run_hours = 2
  forecast = forecast_of([50, 50])
  rules = Rules.of(station, forecast)
  table = FuelTable.of(station, forecast)
  plan = choose(rules, Schedule.of(rules, table, proposed), Schedule.of(rules, table, old_lineups))
  (plan.chosen.lineups, plan.verdict)
}

test "a valid old schedule is kept if it burns less, or the same" {
  expect decide([3, 3], [2, 2]) == ([2, 2], :old_is_kept)
  expect decide([1, 1], [2, 2]) == ([2, 2], :old_is_kept)
}

test "an old schedule that burns more is replaced" {
  expect decide([1, 1], [1, 2]) == ([1, 1], :old_burns_more)
}

test "an invalid old schedule is replaced, however little it burns" {
  expect decide([7, 7], [4, 1])
    == ([7, 7], :old_is_invalid(Breach { hour: 1, fault: :stops_too_soon(2) }))
  expect decide([7, 7], [0, 0])
    == ([7, 7], :old_is_invalid(Breach { hour: 0, fault: :avoidable_shortfall }))
}

fn expect_best_plan(world: SmallWorld, old_lineups: [Lineup; 4]) {
  valid = world.valid_schedules()
  least_fuel = valid.map(schedule => world.fuel(schedule)).min() else {
    expect Rules.of(world.station(), world.forecast()) fails Conflict { .. }
    return
  }

  rules = Rules.of(world.station(), world.forecast())
  expect every_schedule.filter(schedule => rules.first_breach(schedule) is none) == valid

  plan = Plan.of(rules, FuelTable.of(world.station(), world.forecast()), old_lineups)
  expect valid.any(schedule => schedule[..] == plan.chosen.lineups[..])
  expect world.fuel(plan.chosen.lineups) == least_fuel
  expect plan.chosen.usage.total().units == least_fuel
  expect plan.old_schedule.usage.total().units == world.fuel(old_lineups)
  expect (plan.verdict is :old_is_kept)
    == (valid.has(old_lineups) and world.fuel(old_lineups) == least_fuel)

  if not world.has_essential_load() {
    expect plan.ignoring_trips is none
    return
  }

  expect plan.ignoring_trips.map(schedule => schedule.usage.total().units)
    == world.ignoring_trips().valid_schedules().map(schedule => world.fuel(schedule)).min()
}

test "the plan is the best of every schedule in a small world" (
  world: SmallWorld,
  old_lineups: [Lineup; 4],
) {
  expect_best_plan(world, old_lineups)
}

// Generated worlds lean toward zeros and conflicts, where most schedules tie or none exists. These
// are spread evenly, so that starts and the boiler often decide which schedule is best.
test "the plan is the best in 300 evenly drawn worlds, with and without an essential load" {
  set_time_limit(120s)
  var rng = random.new(1), trip_rng = random.new(2)
  for _ in 0..300 {
    var world = draw_small_world(edit rng)
    old_lineups = every_schedule[rng.below(every_schedule.size)]
    expect_best_plan(world, old_lineups)

    world.draw_trip_figures(edit trip_rng)
    expect_best_plan(world, old_lineups)
  }
}

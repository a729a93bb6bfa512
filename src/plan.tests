import ./helpers { forecast_of, plain_station }

// Any one machine is enough for these two hours, and they all burn the same.
fn decide(proposed: [Lineup], previous: [Lineup]) -> (List<Lineup>, Verdict) {
  var station = plain_station()
  station.generators[2].min_run_hours = 2
  forecast = forecast_of([50, 50])
  rules = Rules.of(station, forecast)
  table = FuelTable.of(station, forecast)
  plan = choose(rules, Schedule.of(rules, table, proposed), Schedule.of(rules, table, previous))
  (plan.chosen.lineups, plan.verdict)
}

test "a valid old schedule is kept if it burns less, or the same" {
  expect decide([3, 3], [2, 2]) == ([2, 2], :old_is_kept)
  expect decide([1, 1], [2, 2]) == ([2, 2], :old_is_kept)
}

test "an old schedule that burns more is replaced" {
  expect decide([1, 1], [1, 2]) == ([1, 1], :old_burns_more)
}

test "an invalid old schedule is replaced, however little it burns" {
  expect decide([7, 7], [4, 1])
    == ([7, 7], :old_is_invalid(Breach { hour: 1, fault: :stops_too_soon(2) }))
  expect decide([7, 7], [0, 0])
    == ([7, 7], :old_is_invalid(Breach { hour: 0, fault: :avoidable_shortfall }))
}

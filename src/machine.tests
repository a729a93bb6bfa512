const hours: List<Int> = [0, 1, 2, 3, 4, 5, 6, 7, 8]

fn serviced_at_5(running_for: HoursRun?) -> Limits {
  Limits {
    rating: 60,
    trip_rating: 60,
    min_hours: 3,
    running_for,
    maintenance: [Window { from: 5, until: 7 }],
  }
}

test "a start needs its whole minimum time before maintenance" {
  expect hours.filter(hour => serviced_at_5(none).may_start(hour)) == [0, 1, 2, 7, 8]
}

test "a running machine may go on until its maintenance begins" {
  expect hours.filter(hour => not serviced_at_5(none).may_run(hour, true)) == [5, 6]
}

test "hours that were run before the forecast count toward the minimum" {
  (running_for, owed): (HoursRun?, Int) = each((none, 0), (0, 3), (2, 1), (3, 0), (500, 0))
  expect serviced_at_5(running_for).hours_owed() == owed
}

test "a run can be finished only if it ends by the maintenance" {
  expect Limits { ..serviced_at_5(1), min_hours: 6 }.can_finish_run()
  expect not Limits { ..serviced_at_5(1), min_hours: 7 }.can_finish_run()
  expect not Limits { ..serviced_at_5(0), min_hours: Int.max_value() }.can_finish_run()
}

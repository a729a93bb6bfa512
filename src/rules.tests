import ./helpers { forecast_of, maintenance, plain_station }
import ./station { HoursRun }

// A has a minimum time of 3 hours, and maintenance in hours 4 and 5. Any one machine is enough.
fn six_hours(running_for: HoursRun? = none) -> Rules {
  var station = plain_station()
  station.generators[0].min_run_hours = 3
  station.generators[0].running_for_hours = running_for
  station.generators[0].maintenance = [maintenance(4, 6)]
  Rules.of(station, forecast_of([50; 6]))
}

expect six_hours().first_breach([2, 1, 1, 1, 2, 2]) is none

expect six_hours().first_breach([1, 1, 1, 1, 1, 2])
  == Breach { hour: 4, fault: :runs_in_maintenance(0) }

expect six_hours().first_breach([1, 1, 2, 2, 2, 2]) == Breach { hour: 2, fault: :stops_too_soon(0) }

expect six_hours().first_breach([2, 2, 1, 1, 2, 2])
  == Breach { hour: 2, fault: :starts_too_near_maintenance(0) }

expect six_hours().first_breach([2, 0, 2, 2, 2, 2])
  == Breach { hour: 1, fault: :avoidable_shortfall }

test "a machine that was already running has to finish its minimum time" {
  expect six_hours(1).first_breach([1, 1, 2, 2, 2, 2]) is none
  expect six_hours(1).first_breach([1, 2, 2, 2, 2, 2])
    == Breach { hour: 1, fault: :stops_too_soon(0) }
}

test "a run may go past the forecast, but not into maintenance that's due there" {
  var station = plain_station()
  station.generators[0].min_run_hours = 3
  expect Rules.of(station, forecast_of([50, 50])).first_breach([2, 1]) is none

  station.generators[0].maintenance = [maintenance(3, 4)]
  expect Rules.of(station, forecast_of([50, 50])).first_breach([2, 1])
    == Breach { hour: 1, fault: :starts_too_near_maintenance(0) }
}

test "an hour may be short only by what the machines can't give" {
  rules = Rules.of(plain_station(), forecast_of([400]))
  expect rules.first_breach([7]) is none and rules.shortfall(0, 7) == 50
  expect rules.first_breach([6]) == Breach { hour: 0, fault: :avoidable_shortfall }
}

test "a gap between two jobs is no use if it's shorter than the minimum time" {
  var station = plain_station()
  station.generators[2].min_run_hours = 2
  station.generators[2].maintenance = [maintenance(4, 5), maintenance(2, 3)]
  expect Rules.of(station, forecast_of([50; 6])).flat_out() == [7, 7, 3, 3, 3, 7]
}

test "maintenance inside the minimum time of a running machine is refused" {
  var station = plain_station()
  station.generators[1].min_run_hours = 4
  station.generators[1].running_for_hours = 1
  station.generators[1].maintenance = [maintenance(2, 9)]
  expect Rules.of(station, forecast_of([50])) fails Conflict { name: "B" }
}

test "maintenance that begins just as the minimum time ends, or is over, is no conflict" {
  var station = plain_station()
  station.generators[1].min_run_hours = 4
  station.generators[1].running_for_hours = 1
  station.generators[1].maintenance = [maintenance(3, 9), maintenance(-30, 0)]
  expect Rules.of(station, forecast_of([50; 4])).flat_out() == [7, 7, 7, 5]
}

test "what's at risk is the essential load less what the others hold after the worst trip" {
  var station = Station { ..plain_station(), essential_kw: 150 }
  station.generators[0].trip_kw = some(some(100))  // It ties with B, and is above its rating.
  station.generators[2].trip_kw = some(some(30))
  rules = Rules.of(station, forecast_of([180]))
  (lineup, worst, at_risk): (Lineup, Machine?, Kw) =
    each((0, none, 150), (4, 2, 150), (3, 0, 50), (6, 1, 120), (7, 0, 20))
  expect rules.worst_trip(lineup) == worst and rules.at_risk(0, lineup) == at_risk
}

test "an hour may have at risk only what the machines can't protect" {
  rules = Rules.of(Station { ..plain_station(), essential_kw: 170 }, forecast_of([60, 180]))
  expect rules.first_breach([3, 7]) is none and rules.at_risk(1, 7) == 10
  expect rules.first_breach([2, 7]) == Breach { hour: 0, fault: :avoidable_risk }
  expect rules.first_breach([3, 6]) == Breach { hour: 1, fault: :avoidable_risk }
}

test "within an hour, any other fault comes before load at risk" {
  var station = Station { ..plain_station(), essential_kw: 50 }
  station.generators[0].min_run_hours = 2
  rules = Rules.of(station, forecast_of([80, 80]))
  expect rules.first_breach([1, 3]) == Breach { hour: 0, fault: :avoidable_shortfall }
  expect rules.first_breach([3, 2]) == Breach { hour: 1, fault: :stops_too_soon(0) }
}

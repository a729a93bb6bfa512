import ./helpers { forecast_of, maintenance, plain_station }
import ./station { Station }
import ./units { Power }

// A burns 2 litres an hour before any load, B burns 4 and C burns 8.
fn unequal_station() -> Station {
  var station = plain_station()
  station.generators[1].litres_per_hour = [4, 9, 14, 19, 24]
  station.generators[2].litres_per_hour = [8, 18, 28, 38, 48]
  station
}

fn search(station: Station, loads: [Power], heat_kw: Power = 0) -> List<Lineup> {
  forecast = forecast_of(loads, heat_kw)
  cheapest(Rules.of(station, forecast), FuelTable.of(station, forecast))
}

test "a short dip isn't worth two starts, but a long one is" {
  expect search(unequal_station(), [80, 40, 40, 40, 40, 80]) == [2, 2, 2, 2, 2, 2]
  expect search(unequal_station(), [80, 40, 40, 40, 40, 40, 40, 80]) == [2, 1, 1, 1, 1, 1, 1, 2]
}

test "a thirstier machine runs if its heat saves more at the boiler" {
  var station = unequal_station()
  station.generators[1].heat_kw = [30, 55, 80, 105, 130]
  expect search(station, [40, 40]) == [1, 1]
  expect search(station, [40, 40], heat_kw: 90) == [2, 2]
}

test "a machine starts early, so that its minimum time ends before its maintenance" {
  var station = unequal_station()
  station.generators[2].min_run_hours = 3
  station.generators[2].maintenance = [maintenance(3, 9)]
  expect search(station, [40, 40, 180, 40]) == [4, 4, 4, 1]
}

test "a machine that's needed soon is kept on if it couldn't start again" {
  var station = unequal_station()
  station.generators[2].start_litres = 0
  station.generators[2].min_run_hours = 9
  station.generators[2].running_for_hours = 20
  station.generators[2].maintenance = [maintenance(4, 9)]
  expect search(station, [40, 40, 40, 180, 40]) == [4, 4, 4, 4, 1]
}

test "a minimum time may be longer than the forecast" {
  var station = unequal_station()
  expect search(station, [80, 0, 0, 0]) == [2, 1, 1, 1]

  station.generators[1].min_run_hours = Int.max_value()
  expect search(station, [80, 0, 0, 0]) == [2, 2, 2, 2]  // 37 litres, where C and then A burn 40.
  expect search(station, [80, 0, 0, 0, 0, 0]) == [4, 1, 1, 1, 1, 1]  // 44, where B burns 45.
}

test "nothing runs if nothing is needed" {
  expect search(Station { ..unequal_station(), reserve_kw: 0 }, [0, 0]) == [0, 0]
}

test "ten days are scheduled quickly if no run can end within them" {
  var station = unequal_station()
  for edit generator in station.generators { generator.min_run_hours = 240 }
  expect search(station, List.filled<Power>(240, 80)) == List.filled<Lineup>(240, 2)
}

test "a second machine runs for the essential load, and a third if that protects more of it" {
  station = Station { ..unequal_station(), essential_kw: 500 }
  expect search(station, [60]) == [3]
  expect search(station, [60.1]) == [6]
  expect search(station, [180]) == [7]
}

test "a machine starts early if it couldn't start in the hour that it has to protect" {
  var station = unequal_station()
  station.generators[0].min_run_hours = 3
  station.generators[0].maintenance = [maintenance(3, 9)]
  station.generators[2].maintenance = [maintenance(0, 9)]
  var forecast = forecast_of([80; 4])
  forecast[2].essential_kw = 30
  expect cheapest(Rules.of(station, forecast), FuelTable.of(station, forecast)) == [3, 3, 3, 2]
}

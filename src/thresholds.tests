import ./helpers { forecast_of, maintenance, plain_station }
import ./station { Station }
import ./units { Power }

fn replay(station: Station, loads: [Power]) -> List<Lineup> {
  forecast = forecast_of(loads)
  old_schedule(Plant.of(station), Rules.of(station, forecast), forecast)
}

test "the old schedule follows the load up and down" {
  expect replay(plain_station(), [48, 70, 48, 40, 140, 300]) == [1, 2, 2, 1, 3, 7]
}

test "it begins from the machines that are running" {
  var station = plain_station()
  station.generators[1].running_for_hours = 9
  expect replay(station, [48]) == [2]
}

test "it leaves out a machine that's in maintenance" {
  var station = plain_station()
  station.generators[0].maintenance = [maintenance(1, 2)]
  expect replay(station, [40, 40, 40]) == [1, 2, 1]
}

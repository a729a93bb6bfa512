import ./helpers { forecast_of, maintenance, plain_station }
import ./model { draw_world }
import ./rules { Conflict }
import ./station { Station }
import ./units { Power }

fn replay(station: Station, loads: [Power]) -> List<Lineup> {
  forecast = forecast_of(loads)
  old_schedule(Plant.of(station), Rules.of(station, forecast), forecast)
}

test "the old schedule follows the load up and down" {
  expect replay(plain_station(), [48, 70, 48, 40, 140, 300]) == [1, 2, 2, 1, 3, 7]
}

test "it begins from the machines that are running" {
  var station = plain_station()
  station.generators[1].running_for_hours = 9
  expect replay(station, [48]) == [2]
}

test "it leaves out a machine that's in maintenance" {
  var station = plain_station()
  station.generators[0].maintenance = [maintenance(1, 2)]
  expect replay(station, [40, 40, 40]) == [1, 2, 1]
}

test "the replay agrees with the model in 300 worlds of two days" {
  var replayed = 0
  for seed in 0..300 {
    world = draw_world(seed, 48)
    site = station.parse(world.station_file())
    hours = forecast.parse(world.forecast_file())
    rules = Rules.of(site, hours) catch Conflict { .. } { continue }
    expect old_schedule(Plant.of(site), rules, hours).map(lineup => Int(lineup))
      == world.old_schedule()
    replayed += 1
  }

  expect replayed > 250
}

import ./helpers { forecast_of, plain_station }
import ./model { Cost, draw_world }

// At 50 kW, one machine burns 12 litres and two burn 14. Either way they give 50 kW of heat.
fn three_hours(heat_kw: Kw) -> FuelTable {
  FuelTable.of(plain_station(), forecast_of([50; 3], heat_kw))
}

test "each start is counted, but not a machine that was already running" {
  expect three_hours(0).usage(0, [2, 2, 2]) == Usage { running: 36, starting: 5 }
  expect three_hours(0).usage(2, [2, 2, 2]) == Usage { running: 36 }
  expect three_hours(0).usage(2, [4, 6, 2]) == Usage { running: 38, starting: 10 }
  expect three_hours(0).usage(0, [6, 6, 6]) == Usage { running: 42, starting: 10 }
}

test "the boiler makes up only the heat that's missing" {
  expect three_hours(80).usage(2, [2, 2, 2]) == Usage { running: 36, boiler: 9 }
  expect three_hours(80).usage(2, [0, 0, 0]) == Usage { boiler: 24 }
  expect three_hours(20).usage(2, [2, 2, 2]) == Usage { running: 36 }
}

test "the boiler's fuel is rounded to the nearest hundredth of a litre" {
  expect boiler_fuel(1, 0, 0.114) == 0.11 and boiler_fuel(1, 0, 0.115) == 0.12
  expect boiler_fuel(100_000, 0, 100) == 10_000_000
}

test "every lineup's fuel agrees with the model, on curves that bend" (seed: Int) {
  world = draw_world(seed, 12)
  table = FuelTable.of(station.parse(world.station_file()), forecast.parse(world.forecast_file()))
  for hour in 0..12 {
    for before in 0..lineup_count {
      for lineup in 0..lineup_count {
        Usage { running, starting, boiler } = table.in_hour(hour, before, lineup)
        expect Cost { running: running.units, starting: starting.units, boiler: boiler.units }
          == world.cost(hour, before, lineup)
      }
    }
  }
}

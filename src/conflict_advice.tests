// A running machine with maintenance inside its minimum time gets the station refused. These tests
// take the refusal's advice, and look for the harm that it could do.
import server/scenarios
import ./drawn_worlds { read_schedule, run_report_on }
import ./main { with_example }
import ./model { Engine, Hour, World, draw_world, is_on, names }

// The technician can't move the maintenance, so changes the figure that a refusal names, an hour at
// a time, until a schedule is printed.
fn schedule_as_advised(take world: World) -> List<Int> {
  loop {
    result = run_report_on(world)
    if result.exit_code != 2 { return read_schedule(world, result.stdout) }

    number = names.find_where(name => result.stderr.contains(name)) else panic("{result.stderr}")
    edit engine = world.engines[number]
    change = if result.stderr.contains("raise its") { 1 } else { -1 }
    if result.stderr.contains("min_run_hours") {
      engine.minimum += change
    } else {
      expect result.stderr.contains("running_for_hours")
      engine.running_for = engine.running_for.map(hours => hours + change)
    }
  }
}

test "after a refusal's advice is taken, the next run still lasts its minimum time" with scenarios {
  small = Engine {
    rating: 600,
    fuel: [200, 500, 800, 1100, 1400],
    heat: [0, 0, 0, 0, 0],
    start_fuel: 500,
    minimum: 1,
    running_for: none,
    jobs: [],
  }

  // It has just started, is serviced in the second hour, and is needed for one peak after that.
  large = Engine {
    ..small,
    rating: 2000,
    fuel: [800, 1800, 2800, 3800, 4800],
    minimum: 4,
    running_for: 0,
    jobs: [(1, 2)],
  }

  hours = [400, 400, 1800, 100, 100, 100, 100, 100, 100].map(load => Hour { load, heat: 0 })
  world = World { engines: [small, small, large], hours, reserve: 0, boiler_rate: 0 }
  with_example(() => {
    expect schedule_as_advised(world).map(set => is_on(set, 2))
      == [true, false, true, true, true, true, false, false, false]
  })
}

test "taking a refusal's advice harms only the run that was under way" with scenarios {
  set_time_limit(120s)
  hour_count = 24
  worlds = List
    .filled_by(400, seed => draw_world(seed, hour_count))
    .filter(world => world.engines.any(engine => engine.is_trapped()))
  expect worlds.size >= 20

  with_example(() => {
    for world in worlds {
      chosen = schedule_as_advised(world)
      for number, engine in world.engines {
        for hour, set in chosen {
          if not is_on(set, number) { continue }
          expect not engine.is_serviced(hour)
          if is_on(world.set_before(chosen, hour), number) { continue }
          expect chosen[hour..].first_items(engine.minimum).all(later => is_on(later, number))
        }
      }
    }
  })
}

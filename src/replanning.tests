// Plans drawn worlds in two parts, and compares that with one plan for the whole forecast.
import server/scenarios
import ./drawn_worlds { read_schedule, run_report_on }
import ./main { with_example }
import ./model { World, draw_world_with_trips }

// Whether planning the first `cut` hours, obeying that and planning the rest leaves some hour
// shorter, or with more at risk, than `whole` does. If so, there has to have been a warning.
fn is_harmed_by_cut(world: World, whole: [Int], cut: Int) -> Bool {
  first = World { ..world, hours: world.hours[..cut] }
  result = run_report_on(first)
  obeyed = read_schedule(first, result.stdout)
  rest = world.after(obeyed)
  pieced = obeyed + read_schedule(rest, run_report_on(rest).stdout)

  is_harmed = any hour, set in pieced {
    world.lack(hour, set) > world.lack(hour, whole[hour])
      or world.risk(hour, set) > world.risk(hour, whole[hour])
  }

  if is_harmed { expect result.stderr.contains("is left stopped") }
  is_harmed
}

test "planning in two parts does no harm without a warning" with scenarios {
  set_time_limit(120s)
  worlds = List
    .filled_by(300, seed => draw_world_with_trips(seed, 8))
    .filter(world => not world.engines.any(engine => engine.is_trapped()))
  var harm_count = 0
  with_example(() => {
    for world in worlds {
      whole = read_schedule(world, run_report_on(world).stdout)
      for cut in 1..world.hours.size {
        if is_harmed_by_cut(world, whole, cut) { harm_count += 1 }
      }
    }
  })

  // The draws have to reach the harm, or the test would say nothing.
  expect harm_count >= 5
}

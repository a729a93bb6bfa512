// These tests run the real main on a simulated machine.
import server/scenarios { CommandResult, run_command, start_command, write_file }
import ./model { Engine, Hour, World, draw_world, is_on, kw_text, litres_text, names, time_text }

const example_station: [u8] = embed "../example/station.json"
const example_forecast: [u8] = embed "../example/forecast.csv"
const header = "time,load_kw,heat_kw\n"

fn with_example(scene: fn()) {
  files: [(Str, [u8]); 2] = [("station.json", example_station), ("forecast.csv", example_forecast)]
  scenarios.run(main, autostart: false, files: files, scene)
}

fn schedule() -> CommandResult { run_command("station.json forecast.csv") }

fn refused(message: Str) -> CommandResult {
  CommandResult { exit_code: 2, stderr: "generators: {message}\n" }
}

test "the example is covered, on less fuel than the old module burns" with scenarios {
  with_example(() => {
    result = schedule()
    expect result.exit_code == 0 and result.stderr == ""
    expect result.stdout.lines().count(line => line.starts_with("2027-")) == 72
    expect result.stdout.contains("This schedule burns 18.97 L less.")
  })
}

test "a shortfall is reported, and the exit code is 1" with scenarios {
  with_example(() => {
    write_file("forecast.csv", "{header}2027-06-21 18:00,310.1,0\n")
    result = schedule()
    expect result.exit_code == 1
    expect result.stdout.ends_with("2027-06-21 18:00  0.1 kW short, all of it reserve\n")
  })
}

test "a reader that goes away is reported, and the exit code is 3" with scenarios {
  with_example(() => {
    process = start_command("station.json forecast.csv")
    process.close_output()
    expect process.wait_for_exit(1m) == 3
  })
}

test "bad input is refused, with the name of its file" with scenarios {
  with_example(() => {
    expect run_command("station.json x") == refused(`"x": no such file or folder`)

    write_file("forecast.csv", header)
    expect schedule() == refused("forecast.csv: the forecast has no hours")

    write_file("forecast.csv", "{header}2027-06-22 08:00,50,0\n")
    expect schedule() == refused(
      "station.json: Gentoo is running, and its maintenance begins before its minimum time is up"
        + ". Move the maintenance, or raise its running_for_hours to cut only this run short"
    )

    write_file("station.json", "[]")
    expect schedule() == refused("station.json: must be an object")
  })
}

test "a wrong command line prints no schedule, and the exit code is 2" with scenarios {
  with_example(() => {
    result = run_command("station.json")
    expect result.exit_code == 2 and result.stdout == ""
  })
}

test "a forecast that skips an hour is refused, with the hour" with scenarios {
  with_example(() => {
    write_file("forecast.csv", "{header}2027-06-21 18:00,50,0\n2027-06-21 20:00,50,0\n")
    expect schedule()
      == refused("forecast.csv: 2027-06-21 20:00 isn't the hour after 2027-06-21 18:00")
  })
}

// The rest of this file gives the command drawn worlds. It reads the schedule off the printed
// words, as the technician would, has the model judge it, and expects the report that the model
// would give.

fn read_schedule(world: World, stdout: Str) -> List<Int> {
  stdout.lines()[1..world.hours.size + 1].map(line => {
    words = line.words().list()
    [0, 1, 2].sum(number => if words[3 + number] is "START" | "run" { 1 << number } else { 0 })
  })
}

fn World.set_before(self, sets: [Int], hour: Int) -> Int { sets.get(hour - 1) else @first_set() }

fn World.hourly_line(self, chosen: [Int], old_set: Int, hour: Int) -> Text {
  before = @set_before(chosen, hour)
  words = [0, 1, 2].map(number => match (is_on(before, number), is_on(chosen[hour], number)) {
    (false, true) => "START"
    (true, true) => "run"
    (true, false) => "STOP"
    (false, false) => if @engines[number].is_serviced(hour) { "maint" } else { "-" }
  })

  lack = @lack(hour, chosen[hour])
  cost = @cost(hour, before, chosen[hour])
  old_names = [0, 1, 2].filter(number => is_on(old_set, number)).map(number => names[number])
  "{time_text(hour)} {kw_text(@hours[hour].load)} {words.join(" ")} "
    + "{if lack > 0 { kw_text(lack) } else { "-" }} "
    + "{litres_text(cost.running + cost.starting)} {litres_text(cost.boiler)} "
    + "{if old_set == 0 { "-" } else { old_names.join("+") }}"
}

// The running, starting, boiler and total fuel.
fn World.totals(self, sets: [Int]) -> [Int; 4] {
  costs = List.filled_by(sets.size, hour => @cost(hour, @set_before(sets, hour), sets[hour]))
  [
    costs.sum(cost => cost.running),
    costs.sum(cost => cost.starting),
    costs.sum(cost => cost.boiler),
    costs.sum(cost => cost.total()),
  ]
}

fn World.cover_lines(self, chosen: [Int]) -> List<Text> {
  var lines = List<Text>()
  for hour, set in chosen {
    if @lack(hour, set) == 0 { continue }
    shed = @hours[hour].load - @capacity(set)
    part = if shed > 0 {
      "{kw_text(shed)} kW of it load that must be shed"
    } else {
      "all of it reserve"
    }

    lines.push("{time_text(hour)} {kw_text(@lack(hour, set))} kW short, {part}")
  }

  if lines.is_empty() {
    return ["The load and the reserve are covered in every hour."]
  }

  lines.insert(
    0,
    "SHORTFALL in {lines.size.with_noun("hour")}, even with every machine running that may:",
  )
  lines
}

type Outcome = refused | old_kept | old_burns_more | old_invalid | short | covered

fn expect_right_report(world: World, tries_all: Bool) -> List<Outcome> {
  write_file("station.json", world.station_file())
  write_file("forecast.csv", world.forecast_file())
  result = schedule()
  best = world.best_score(tries_all) else {
    expect result.exit_code == 2 and result.stdout == ""
    expect result.stderr.contains("its maintenance begins before its minimum time is up")
    return [:refused]
  }

  expect result.exit_code == (if best.lack > 0 { 1 } else { 0 }) and result.stderr == ""
  chosen = read_schedule(world, result.stdout)
  expect world.score(chosen) == best

  previous = world.old_schedule()
  saving = world.totals(previous)[3] - best.fuel
  comparison =
    "This schedule burns {litres_text(saving.abs())} L {if saving < 0 { "more" } else { "less" }}."
  (outcome, verdict): (Outcome, Text) = if world.score(previous) == best {
    expect chosen == previous
    (:old_kept, "The old schedule is kept: it's valid, and the search found none that burns less.")
  } else if world.score(previous)?.lack == best.lack {
    (:old_burns_more, "{comparison} The old one is valid too.")
  } else {
    (:old_invalid, "{comparison} The old one isn't valid")
  }

  var expected: List<Text> = [
    "Hour Load kW {names.join(" ")} Short kW Engines L Boiler L Old module",
  ]
  for hour, old_set in previous { expected.push(world.hourly_line(chosen, old_set, hour)) }
  expected.append([
    "",
    "Fuel in litres Running Starting Boiler Total",
    "This schedule {world.totals(chosen).map(litres_text).join(" ")}",
    "Old module {world.totals(previous).map(litres_text).join(" ")}",
    "",
    verdict,
    "",
  ])
  expected.append(world.cover_lines(chosen))

  // The padding, and the reason that an old schedule is invalid, are left to report.tests.
  printed = result.stdout.lines().map(line => line.cut_text(": at ").0.words().list().join(" "))
  expect printed == expected
  [outcome, if best.lack > 0 { :short } else { :covered }]
}

// The draws have to reach every outcome, or the test would say less than it seems to.
fn expect_right_reports(world_count: Int, hour_count: Int, tries_all: Bool) {
  var outcomes = Set<Outcome>()
  with_example(
    () => for seed in 0..world_count {
      outcomes.extend(expect_right_report(draw_world(seed, hour_count), tries_all))
    }
  )

  expect Outcome.all.filter(outcome => not outcomes.has(outcome)).is_empty()
}

test "the report has the best of every schedule of six hours" with scenarios {
  set_time_limit(120s)
  expect_right_reports(100, 6, tries_all: true)
}

test "the report has the best schedule for a day and a half" with scenarios {
  set_time_limit(120s)
  expect_right_reports(100, 36, tries_all: false)
}

test "the report has the best schedule for any length up to a week" (seed: Int, extra_hours: u8)
    with scenarios {
  set_time_limit(120s)
  with_example(
    () => _ = expect_right_report(draw_world(seed, 1 + extra_hours % 168), tries_all: false)
  )
}

// The technician can't move the maintenance, so changes the figure that a refusal names, an hour at
// a time, until a schedule is printed.
fn schedule_as_advised(take world: World) -> List<Int> {
  write_file("forecast.csv", world.forecast_file())
  loop {
    write_file("station.json", world.station_file())
    result = schedule()
    if result.exit_code != 2 { return read_schedule(world, result.stdout) }

    number = names.find_where(name => result.stderr.contains(name)) else panic("{result.stderr}")
    edit engine = world.engines[number]
    change = if result.stderr.contains("raise its") { 1 } else { -1 }
    if result.stderr.contains("min_run_hours") {
      engine.minimum += change
    } else {
      expect result.stderr.contains("running_for_hours")
      engine.running_for = engine.running_for.map(hours => hours + change)
    }
  }
}

test "after a refusal's advice is taken, the next run still lasts its minimum time" with scenarios {
  small = Engine {
    rating: 600,
    fuel: [200, 500, 800, 1100, 1400],
    heat: [0, 0, 0, 0, 0],
    start_fuel: 500,
    minimum: 1,
    running_for: none,
    jobs: [],
  }

  // It has just started, is serviced in the second hour, and is needed for one peak after that.
  large = Engine {
    ..small,
    rating: 2000,
    fuel: [800, 1800, 2800, 3800, 4800],
    minimum: 4,
    running_for: 0,
    jobs: [(1, 2)],
  }

  hours = [400, 400, 1800, 100, 100, 100, 100, 100, 100].map(load => Hour { load, heat: 0 })
  world = World { engines: [small, small, large], hours, reserve: 0, boiler_rate: 0 }
  with_example(() => {
    expect schedule_as_advised(world).map(set => is_on(set, 2))
      == [true, false, true, true, true, true, false, false, false]
  })
}

test "taking a refusal's advice harms only the run that was under way" with scenarios {
  set_time_limit(120s)
  hour_count = 24
  worlds = List
    .filled_by(400, seed => draw_world(seed, hour_count))
    .filter(world => world.engines.any(engine => engine.is_trapped()))
  expect worlds.size >= 20

  with_example(() => {
    for world in worlds {
      chosen = schedule_as_advised(world)
      for number, engine in world.engines {
        for hour, set in chosen {
          if not is_on(set, number) { continue }
          expect not engine.is_serviced(hour)
          if is_on(world.set_before(chosen, hour), number) { continue }
          expect chosen[hour..].first_items(engine.minimum).all(later => is_on(later, number))
        }
      }
    }
  })
}

import random
import ./forecast { Demand, Forecast }
import ./helpers { clock, curve, forecast_of, maintenance, plain_station }
import ./lineup { per_machine }
import ./rules { Conflict }
import ./station { Generator, Station }
import ./units { Kw, Litres }

// Any one machine is enough for these two hours, and they all burn the same.
fn decide(proposed: [Lineup], old_lineups: [Lineup]) -> (List<Lineup>, Verdict) {
  var station = plain_station()
  station.generators[2].min_run_hours = 2
  forecast = forecast_of([50, 50])
  rules = Rules.of(station, forecast)
  table = FuelTable.of(station, forecast)
  plan = choose(rules, Schedule.of(rules, table, proposed), Schedule.of(rules, table, old_lineups))
  (plan.chosen.lineups, plan.verdict)
}

test "a valid old schedule is kept if it burns less, or the same" {
  expect decide([3, 3], [2, 2]) == ([2, 2], :old_is_kept)
  expect decide([1, 1], [2, 2]) == ([2, 2], :old_is_kept)
}

test "an old schedule that burns more is replaced" {
  expect decide([1, 1], [1, 2]) == ([1, 1], :old_burns_more)
}

test "an invalid old schedule is replaced, however little it burns" {
  expect decide([7, 7], [4, 1])
    == ([7, 7], :old_is_invalid(Breach { hour: 1, fault: :stops_too_soon(2) }))
  expect decide([7, 7], [0, 0])
    == ([7, 7], :old_is_invalid(Breach { hour: 0, fault: :avoidable_shortfall }))
}

// The rest of this file is a model that tries every schedule of a small world. It's written from
// the spec's words, and calls none of the program's code, in Stet or in C.

type Small = Int where 0 <= it <= 4

// Fuel is in litres and power is in tens of kW. A curve rises by `slope` from point to point.
data SmallMachine {
  size: Small,
  trip_size: Small?,
  idle: Small,
  slope: Small,
  heat_slope: Small,
  start: Small,
  extra_hours: Small,
  running_for: Small?,
  jobs: [(Small, Bool)?; 2],
}

data SmallHour { load: Small, heat: Small, essential: Small? }
data World { machines: [SmallMachine; 3], hours: [SmallHour; 4], reserve: Small, essential: Small }

fn SmallMachine.rating(self) -> Int { 2 + @size }
fn SmallMachine.trip(self) -> Int { @trip_size.map(size => 1 + size) else @rating() }
fn SmallMachine.minimum(self) -> Int { 1 + @extra_hours }

// A job lasts one hour or two, and may be before the forecast or after it.
fn SmallMachine.windows(self) -> List<(Int, Int)> {
  @jobs.filter_map(job => {
    (at, is_long) = try job
    if is_long { (2 * at - 1, 2 * at + 1) } else { (at, at + 1) }
  })
}

fn SmallMachine.is_serviced(self, hour: Int) -> Bool {
  @windows().any(((from, until)) => from <= hour < until)
}

// Plays the hours through, and goes on past the forecast until the minimum time is up.
fn SmallMachine.can_do(self, runs: [Bool]) -> Bool {
  var run_length: Int? = @running_for
  for hour in 0..runs.size + @minimum() {
    is_bound = run_length is some(length) and length < @minimum()
    is_on = if hour < runs.size { runs[hour] } else { is_bound }
    if (is_on and @is_serviced(hour)) or (is_bound and not is_on) { return false }
    run_length = if is_on { (run_length else 0) + 1 } else { none }
  }

  true
}

fn is_on(lineup: Int, machine: Int) -> Bool { ((lineup >> machine) & 1) == 1 }

fn World.capacity(self, lineup: Int) -> Int {
  [0, 1, 2].sum(machine => if is_on(lineup, machine) { @machines[machine].rating() } else { 0 })
}

fn World.shortfall(self, hour: Int, lineup: Int) -> Int {
  max(2 * @hours[hour].load + @reserve - @capacity(lineup), 0)
}

// Trips each running machine in turn, and takes the greatest loss.
fn World.at_risk(self, hour: Int, lineup: Int) -> Int {
  essential = 2 * min(@hours[hour].essential else @essential, @hours[hour].load)
  running = [0, 1, 2].filter(machine => is_on(lineup, machine))
  losses = running.map(tripped => {
    essential - running.sum(other => if other == tripped { 0 } else { @machines[other].trip() })
  })

  max(losses.max() else essential, 0)
}

fn rounded(numerator: Int, denominator: Int) -> Int {
  (2 * numerator + denominator) / (2 * denominator)
}

// In hundredths of a litre. The boiler burns 0.1 litres for each kWh.
fn World.fuel(self, schedule: [Lineup]) -> Int {
  var fuel = 0
  for hour, lineup in schedule {
    capacity = @capacity(lineup)
    load = min(2 * @hours[hour].load, capacity)
    var missing_heat = 200 * @hours[hour].heat
    for number, machine in @machines {
      if not is_on(lineup, number) { continue }
      was_on = if hour > 0 {
        is_on(schedule[hour - 1], number)
      } else {
        machine.running_for is not none
      }

      if not was_on { fuel += 100 * machine.start }
      fuel += 100 * machine.idle + rounded(400 * machine.slope * load, capacity)
      missing_heat -= rounded(400 * machine.heat_slope * load, capacity)
    }

    fuel += max(missing_heat, 0)
  }

  fuel
}

const every_schedule: List<[Lineup; 4]> =
  List.filled_by(4096, n => [n % 8, n / 8 % 8, n / 64 % 8, n / 512])

// The schedules that the machines can do, and that no other of those betters in any hour's
// shortfall or risk.
fn World.valid_schedules(self) -> List<[Lineup; 4]> {
  possible = every_schedule.filter(schedule => every number in 0..3 {
    @machines[number].can_do(schedule.map(lineup => is_on(lineup, number)))
  })

  least =
    List.filled_by(4, hour => possible.map(each_one => @shortfall(hour, each_one[hour])).min())
  safest = List.filled_by(4, hour => possible.map(each_one => @at_risk(hour, each_one[hour])).min())
  possible.filter(schedule => every hour in 0..4 {
    @shortfall(hour, schedule[hour]) == least[hour]
      and @at_risk(hour, schedule[hour]) == safest[hour]
  })
}

fn World.station(self) -> Station {
  generators: [Generator; 3] = per_machine(number => {
    machine = @machines[number]
    Generator {
      name: "{number}",
      rating_kw: Kw.units(100 * machine.rating()),
      trip_kw: if machine.trip_size is none {
        none
      } else {
        some(some(Kw.units(100 * machine.trip())))
      },
      litres_per_hour: curve(at => Litres.units(100 * (machine.idle + at * machine.slope))),
      heat_kw: curve(at => Kw.units(100 * at * machine.heat_slope)),
      start_litres: Litres.units(100 * machine.start),
      min_run_hours: machine.minimum(),
      running_for_hours: machine.running_for,
      maintenance: machine.windows().map(((from, until)) => maintenance(from, until)),
    }
  })

  Station {
    reserve_kw: Kw.units(100 * @reserve),
    essential_kw: Kw.units(200 * @essential),
    boiler_litres_per_kwh: 0.1,
    generators,
  }
}

fn World.forecast(self) -> Forecast {
  List.filled_by(4, hour => Demand {
    time: clock(hour),
    load_kw: Kw.units(200 * @hours[hour].load),
    heat_kw: Kw.units(200 * @hours[hour].heat),
    essential_kw: @hours[hour].essential.map(figure => Kw.units(200 * figure)),
  })
}

fn expect_best_plan(world: World, old_lineups: [Lineup; 4]) {
  valid = world.valid_schedules()
  least_fuel = valid.map(schedule => world.fuel(schedule)).min() else {
    expect Rules.of(world.station(), world.forecast()) fails Conflict { .. }
    return
  }

  rules = Rules.of(world.station(), world.forecast())
  expect every_schedule.filter(schedule => rules.first_breach(schedule) is none) == valid

  plan = Plan.of(rules, FuelTable.of(world.station(), world.forecast()), old_lineups)
  expect valid.any(schedule => schedule[..] == plan.chosen.lineups[..])
  expect world.fuel(plan.chosen.lineups) == least_fuel
  expect plan.chosen.usage.total().units == least_fuel
  expect plan.old_schedule.usage.total().units == world.fuel(old_lineups)
  expect (plan.verdict is :old_is_kept)
    == (valid.has(old_lineups) and world.fuel(old_lineups) == least_fuel)

  if world.hours.all(hour => min(hour.essential else world.essential, hour.load) == 0) {
    expect plan.ignoring_trips is none
    return
  }

  var ignoring_trips = World { ..world, essential: 0 }
  for edit hour in ignoring_trips.hours { hour.essential = none }
  expect plan.ignoring_trips.map(schedule => schedule.usage.total().units)
    == ignoring_trips.valid_schedules().map(schedule => world.fuel(schedule)).min()
}

test "the plan is the best of every schedule in a small world" (
  world: World,
  old_lineups: [Lineup; 4],
) {
  expect_best_plan(world, old_lineups)
}

fn draw_figure(edit rng: random.Rng) -> Small? {
  if rng.below(3) == 0 { rng.below(5) } else { none }
}

fn draw_hour(edit rng: random.Rng) -> SmallHour {
  SmallHour { load: rng.below(5), heat: rng.below(5), essential: none }
}

fn draw_job(edit rng: random.Rng) -> (Small, Bool)? {
  if rng.below(4) == 0 { (rng.below(5), rng.below(2) == 0) } else { none }
}

fn draw_machine(edit rng: random.Rng) -> SmallMachine {
  SmallMachine {
    size: rng.below(5),
    trip_size: none,
    idle: rng.below(5),
    slope: rng.below(5),
    heat_slope: rng.below(5),
    start: rng.below(5),
    extra_hours: rng.below(5),
    running_for: if rng.below(3) == 0 { rng.below(5) } else { none },
    jobs: [draw_job(edit rng), draw_job(edit rng)],
  }
}

// Generated worlds lean toward zeros and conflicts, where most schedules tie or none exists. These
// are spread evenly, so that starts and the boiler often decide which schedule is best.
test "the plan is the best in 300 evenly drawn worlds, with and without an essential load" {
  set_time_limit(120s)
  var rng = random.new(1), trip_rng = random.new(2)
  for _ in 0..300 {
    var world = World {
      machines: per_machine(_ => draw_machine(edit rng)),
      hours: [draw_hour(edit rng), draw_hour(edit rng), draw_hour(edit rng), draw_hour(edit rng)],
      reserve: rng.below(3),
      essential: 0,
    }

    old_lineups = every_schedule[rng.below(every_schedule.size)]
    expect_best_plan(world, old_lineups)

    world.essential = trip_rng.below(5)
    for edit hour in world.hours { hour.essential = draw_figure(edit trip_rng) }
    for edit machine in world.machines { machine.trip_size = draw_figure(edit trip_rng) }
    expect_best_plan(world, old_lineups)
  }
}

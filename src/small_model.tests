// A model that tries every schedule of four hours, for plan.tests. It's written from the spec's
// words, and calls none of the program's code, in Stet or in C. It's kept apart from model.tests,
// the model of the whole command, so that one slip can't be in both.
//
// Its figures are small, so that a test can generate them. Power is in tens of kW and fuel is in
// litres, unless a comment says otherwise.
import random
import ./forecast { Demand, Forecast }
import ./helpers { clock, curve, maintenance }
import ./lineup { Lineup, per_machine }
import ./station { Generator, Station }
import ./units { Kw, Litres }

pub type Small = Int where 0 <= it <= 4

// A curve is straight, and rises by its slope from point to point.
pub data SmallMachine {
  size: Small,
  trip_size: Small?,
  idle: Small,
  slope: Small,
  heat_slope: Small,
  start: Small,
  extra_hours: Small,
  running_for: Small?,
  jobs: [(Small, Bool)?; 2],
}

// These, and the station's `essential`, are in steps of 20 kW.
pub data SmallHour { load: Small, heat: Small, essential: Small? }

pub data SmallWorld {
  machines: [SmallMachine; 3],
  hours: [SmallHour; 4],
  reserve: Small,
  essential: Small,
}

fn SmallMachine.rating(self) -> Int { 2 + @size }
fn SmallMachine.trip(self) -> Int { @trip_size.map(size => 1 + size) else @rating() }
fn SmallMachine.minimum(self) -> Int { 1 + @extra_hours }

// A job lasts one hour or two, and may be before the forecast or after it.
fn SmallMachine.windows(self) -> List<(Int, Int)> {
  @jobs.filter_map(job => {
    (at, is_long) = try job
    if is_long { (2 * at - 1, 2 * at + 1) } else { (at, at + 1) }
  })
}

fn SmallMachine.is_serviced(self, hour: Int) -> Bool {
  @windows().any(((from, until)) => from <= hour < until)
}

// Plays the hours through, and goes on past the forecast until the minimum time is up.
fn SmallMachine.can_do(self, runs: [Bool]) -> Bool {
  var run_length: Int? = @running_for
  for hour in 0..runs.size + @minimum() {
    is_bound = run_length is some(length) and length < @minimum()
    is_running = if hour < runs.size { runs[hour] } else { is_bound }
    if (is_running and @is_serviced(hour)) or (is_bound and not is_running) { return false }
    run_length = if is_running { (run_length else 0) + 1 } else { none }
  }

  true
}

fn is_in_lineup(lineup: Int, machine: Int) -> Bool { ((lineup >> machine) & 1) == 1 }

fn SmallWorld.capacity(self, lineup: Int) -> Int {
  [0, 1, 2].sum(machine => if is_in_lineup(lineup, machine) {
    @machines[machine].rating()
  } else {
    0
  })
}

fn SmallWorld.shortfall(self, hour: Int, lineup: Int) -> Int {
  max(2 * @hours[hour].load + @reserve - @capacity(lineup), 0)
}

// Trips each running machine in turn, and takes the greatest loss.
fn SmallWorld.at_risk(self, hour: Int, lineup: Int) -> Int {
  essential = 2 * min(@hours[hour].essential else @essential, @hours[hour].load)
  running = [0, 1, 2].filter(machine => is_in_lineup(lineup, machine))
  losses = running.map(tripped => {
    essential - running.sum(other => if other == tripped { 0 } else { @machines[other].trip() })
  })

  max(losses.max() else essential, 0)
}

pub fn SmallWorld.has_essential_load(self) -> Bool {
  @hours.any(hour => min(hour.essential else @essential, hour.load) > 0)
}

pub fn SmallWorld.ignoring_trips(self) -> SmallWorld {
  var world = SmallWorld { ..self, essential: 0 }
  for edit hour in world.hours { hour.essential = none }
  world
}

fn divide_to_nearest(numerator: Int, denominator: Int) -> Int {
  (2 * numerator + denominator) / (2 * denominator)
}

// In hundredths of a litre. The boiler burns 0.1 litres for each kWh.
pub fn SmallWorld.fuel(self, schedule: [Lineup]) -> Int {
  var fuel = 0
  for hour, lineup in schedule {
    capacity = @capacity(lineup)
    load = min(2 * @hours[hour].load, capacity)
    var missing_heat = 200 * @hours[hour].heat
    for number, machine in @machines {
      if not is_in_lineup(lineup, number) { continue }
      was_on = if hour > 0 {
        is_in_lineup(schedule[hour - 1], number)
      } else {
        machine.running_for is not none
      }

      if not was_on { fuel += 100 * machine.start }
      fuel += 100 * machine.idle + divide_to_nearest(400 * machine.slope * load, capacity)
      missing_heat -= divide_to_nearest(400 * machine.heat_slope * load, capacity)
    }

    fuel += max(missing_heat, 0)
  }

  fuel
}

pub const every_schedule: List<[Lineup; 4]> =
  List.filled_by(4096, n => [n % 8, n / 8 % 8, n / 64 % 8, n / 512])

// The schedules that the machines can do, and that no other of those betters in any hour's
// shortfall or risk.
pub fn SmallWorld.valid_schedules(self) -> List<[Lineup; 4]> {
  possible = every_schedule.filter(schedule => every number in 0..3 {
    @machines[number].can_do(schedule.map(lineup => is_in_lineup(lineup, number)))
  })

  least =
    List.filled_by(4, hour => possible.map(each_one => @shortfall(hour, each_one[hour])).min())
  safest = List.filled_by(4, hour => possible.map(each_one => @at_risk(hour, each_one[hour])).min())
  possible.filter(schedule => every hour in 0..4 {
    @shortfall(hour, schedule[hour]) == least[hour]
      and @at_risk(hour, schedule[hour]) == safest[hour]
  })
}

// The same world, as the program takes it

pub fn SmallWorld.station(self) -> Station {
  generators: [Generator; 3] = per_machine(number => {
    machine = @machines[number]
    Generator {
      name: "{number}",
      rating_kw: Kw.units(100 * machine.rating()),
      trip_kw: if machine.trip_size is none {
        none
      } else {
        some(some(Kw.units(100 * machine.trip())))
      },
      litres_per_hour: curve(at => Litres.units(100 * (machine.idle + at * machine.slope))),
      heat_kw: curve(at => Kw.units(100 * at * machine.heat_slope)),
      start_litres: Litres.units(100 * machine.start),
      min_run_hours: machine.minimum(),
      running_for_hours: machine.running_for,
      maintenance: machine.windows().map(((from, until)) => maintenance(from, until)),
    }
  })

  Station {
    reserve_kw: Kw.units(100 * @reserve),
    essential_kw: Kw.units(200 * @essential),
    boiler_litres_per_kwh: 0.1,
    generators,
  }
}

pub fn SmallWorld.forecast(self) -> Forecast {
  List.filled_by(4, hour => Demand {
    time: clock(hour),
    load_kw: Kw.units(200 * @hours[hour].load),
    heat_kw: Kw.units(200 * @hours[hour].heat),
    essential_kw: @hours[hour].essential.map(figure => Kw.units(200 * figure)),
  })
}

// Drawn worlds

fn draw_figure(edit rng: random.Rng) -> Small? {
  if rng.below(3) == 0 { rng.below(5) } else { none }
}

fn draw_hour(edit rng: random.Rng) -> SmallHour {
  SmallHour { load: rng.below(5), heat: rng.below(5), essential: none }
}

fn draw_job(edit rng: random.Rng) -> (Small, Bool)? {
  if rng.below(4) == 0 { (rng.below(5), rng.below(2) == 0) } else { none }
}

fn draw_machine(edit rng: random.Rng) -> SmallMachine {
  SmallMachine {
    size: rng.below(5),
    trip_size: none,
    idle: rng.below(5),
    slope: rng.below(5),
    heat_slope: rng.below(5),
    start: rng.below(5),
    extra_hours: rng.below(5),
    running_for: if rng.below(3) == 0 { rng.below(5) } else { none },
    jobs: [draw_job(edit rng), draw_job(edit rng)],
  }
}

// It has no figures for trips.
pub fn draw_small_world(edit rng: random.Rng) -> SmallWorld {
  SmallWorld {
    machines: per_machine(_ => draw_machine(edit rng)),
    hours: [draw_hour(edit rng), draw_hour(edit rng), draw_hour(edit rng), draw_hour(edit rng)],
    reserve: rng.below(3),
    essential: 0,
  }
}

pub fn SmallWorld.draw_trip_figures(edit self, edit rng: random.Rng) {
  @essential = rng.below(5)
  for edit hour in @hours { hour.essential = draw_figure(edit rng) }
  for edit machine in @machines { machine.trip_size = draw_figure(edit rng) }
}

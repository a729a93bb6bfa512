// A model of the whole command, for forecasts of any length and curves of any shape. It's written
// from SPEC.md, NOTES.md and the tickets, and uses none of the program's code or types, in Stet or
// in C.
//
// Power is in tenths of a kW, fuel in hundredths of a litre, and the boiler's rate in thousandths.
import random
import time

pub data Engine {
  rating: Int,
  trip: Int? = none,
  fuel: List<Int>,
  heat: List<Int>,
  start_fuel: Int,
  minimum: Int,
  running_for: Int?,
  jobs: List<(Int, Int)>,  // The first hour of maintenance, and the first hour after it.
}

pub data Hour { load: Int, heat: Int, essential: Int? = none }

pub data World {
  engines: List<Engine>,
  hours: List<Hour>,
  reserve: Int,
  boiler_rate: Int,
  essential: Int? = none,
}

// The engines that are on, as a bit for each.
pub const sets: List<Int> = [0, 1, 2, 3, 4, 5, 6, 7]

pub fn is_on(set: Int, number: Int) -> Bool { ((set >> number) & 1) == 1 }

pub fn Engine.is_serviced(self, hour: Int) -> Bool {
  @jobs.any(((from, until)) => from <= hour < until)
}

// It's running, and is due for maintenance before it may stop.
pub fn Engine.is_trapped(self) -> Bool {
  @running_for is some(hours) and any hour in 0..@minimum - hours { @is_serviced(hour) }
}

fn World.first_set(self) -> Int {
  [0, 1, 2].sum(number => if @engines[number].running_for is none { 0 } else { 1 << number })
}

pub fn World.set_before(self, schedule: [Int], hour: Int) -> Int {
  schedule.get(hour - 1) else @first_set()
}

fn World.capacity(self, set: Int) -> Int {
  [0, 1, 2].sum(number => if is_on(set, number) { @engines[number].rating } else { 0 })
}

fn World.has_serviced(self, set: Int, hour: Int) -> Bool {
  [0, 1, 2].any(number => is_on(set, number) and @engines[number].is_serviced(hour))
}

// What the old thresholds would run. Of two sets with one rating, they take the lower number.
pub fn World.old_schedule(self) -> List<Int> {
  var schedule = List<Int>(), set = @first_set()
  for hour, demand in @hours {
    need = demand.load + @reserve
    usable =
      sets.filter(other => not @has_serviced(other, hour)).sorted_by(other => @capacity(other))
    set = if not usable.has(set) or @capacity(set) < need {
      usable.first_where(other => @capacity(other) >= need) else usable[usable.size - 1]
    } else {
      usable.first_where(
        other => @capacity(other) < @capacity(set) and 10 * need <= 9 * @capacity(other)
      ) else set
    }

    schedule.push(set)
  }

  schedule
}

fn rounded(numerator: Int, denominator: Int) -> Int {
  (2 * numerator + denominator) / (2 * denominator)
}

// Each of the five points counts for less the further the load is from it, and for nothing once
// that's a quarter of the capacity.
fn read_curve(points: [Int], load: Int, capacity: Int) -> Int {
  weighted =
    [0, 1, 2, 3, 4].sum(at => points[at] * max(capacity - (4 * load - at * capacity).abs(), 0))
  rounded(weighted, capacity)
}

pub data Cost { running: Int, starting: Int, boiler: Int }

pub fn Cost.total(self) -> Int { @running + @starting + @boiler }

pub fn World.cost(self, hour: Int, before: Int, set: Int) -> Cost {
  capacity = @capacity(set)
  load = min(@hours[hour].load, capacity)
  var running = 0, starting = 0, missing_heat = @hours[hour].heat
  for number, engine in @engines {
    if not is_on(set, number) { continue }
    if not is_on(before, number) { starting += engine.start_fuel }
    running += read_curve(engine.fuel, load, capacity)
    missing_heat -= read_curve(engine.heat, load, capacity)
  }

  Cost { running, starting, boiler: rounded(max(missing_heat, 0) * @boiler_rate, 100) }
}

// The best schedule

pub fn World.lack(self, hour: Int, set: Int) -> Int {
  max(@hours[hour].load + @reserve - @capacity(set), 0)
}

fn World.essential_load(self, hour: Int) -> Int {
  min(@hours[hour].essential else @essential else 0, @hours[hour].load)
}

fn World.has_essential(self) -> Bool {
  any hour in 0..@hours.size { @essential_load(hour) > 0 }
}

fn Engine.holds(self) -> Int { @trip else @rating }

// The engines that are on, from the worst trip down. The sort keeps equals in their order.
fn World.trips(self, set: Int) -> List<Int> {
  [0, 1, 2].filter(number => is_on(set, number)).sorted_by(number => -@engines[number].holds())
}

pub fn World.risk(self, hour: Int, set: Int) -> Int {
  if @essential_load(hour) == 0 or set == 0 { return @essential_load(hour) }
  max(@essential_load(hour) - @trips(set)[1..].sum(number => @engines[number].holds()), 0)
}

fn World.ignoring_trips(self) -> World {
  World { ..self, essential: none, hours: @hours.map(hour => Hour { ..hour, essential: none }) }
}

// What a schedule falls short by, leaves at risk and burns over all its hours. Less shortfall beats
// less at risk, which beats less fuel.
pub data Score { lack: Int = 0, risk: Int = 0, fuel: Int = 0 }
Score is Ordered

// Where some first hours of a schedule lead. A run's length is counted up to the minimum time.
data Play { set: Int, run_lengths: List<Int>, score: Score }

fn World.first_play(self) -> Play {
  run_lengths = @engines.map(engine => min(engine.running_for else 0, engine.minimum))
  Play { set: @first_set(), run_lengths, score: Score {} }
}

// Returns none if that would break a machine's rules.
fn World.play_on(self, play: Play, hour: Int, set: Int) -> Play? {
  if @has_serviced(set, hour) { return none }
  var run_lengths = List<Int>()
  for number, engine in @engines {
    length = play.run_lengths[number]
    if is_on(play.set, number) and not is_on(set, number) and length < engine.minimum {
      return none
    }

    run_lengths.push(if is_on(set, number) { min(length + 1, engine.minimum) } else { 0 })
  }

  lack = play.score.lack + @lack(hour, set)
  risk = play.score.risk + @risk(hour, set)
  Play {
    set,
    run_lengths,
    score: Score { lack, risk, fuel: play.score.fuel + @cost(hour, play.set, set).total() },
  }
}

// Whether the runs that go on past the forecast can finish their minimum times.
fn World.can_end(self, play: Play) -> Bool {
  every number, engine in @engines {
    not is_on(play.set, number) or every later in 0..engine.minimum - play.run_lengths[number] {
      not engine.is_serviced(@hours.size + later)
    }
  }
}

// Returns none if the schedule breaks a machine's rules.
pub fn World.score(self, schedule: [Int]) -> Score? {
  var play = @first_play()
  for hour, set in schedule { play = try @play_on(play, hour, set) }
  if @can_end(play) { play.score } else { none }
}

// With `tries_all`, every schedule is played to its end. Without it, only the best play goes on
// from each set of run lengths, which is quick enough for a week.
fn World.best_score(self, tries_all: Bool) -> Score? {
  var plays: List<Play> = [@first_play()]
  for hour in 0..@hours.size {
    plays = plays.flat_map(play => sets.filter_map(set => @play_on(play, hour, set)))
    if not tries_all {
      plays.sort_by(play => (play.run_lengths[..], play.score))
      plays.dedup_by(play => play.run_lengths[..])
    }
  }

  plays.filter(play => @can_end(play)).map(play => play.score).min()
}

pub type Verdict = old_kept | old_burns_more | old_invalid

// All that can be known without choosing among schedules that tie.
pub data Solution {
  best: Score,
  verdict: Verdict,
  ignoring_trips: Score?,  // The best score if no load were essential, or none if no load is.
}

fn World.verdict(self, best: Score) -> Verdict {
  old_score = @score(@old_schedule()) else return :old_invalid
  if old_score.lack != best.lack or old_score.risk != best.risk { return :old_invalid }
  if old_score == best { :old_kept } else { :old_burns_more }
}

// Returns none if no schedule keeps the machines' rules.
pub fn World.solve(self, tries_all: Bool) -> Solution? {
  best = try @best_score(tries_all)
  var solution = Solution { best, verdict: @verdict(best), ignoring_trips: none }
  if @has_essential() {
    solution.ignoring_trips =
      @ignoring_trips().best_score(tries_all) else panic("it has fewer rules")
  }

  solution
}

pub fn Solution.exit_code(self) -> u8 {
  if @best.lack > 0 { 1 } else if @best.risk > 0 { 4 } else { 0 }
}

// Planning again

// The first hour of maintenance that a start just after the forecast would run into. It's none if
// there's no such hour, or if the engine is left on or is in maintenance by then.
fn World.blocked_at(self, schedule: [Int], number: Int) -> Int? {
  engine = @engines[number]
  if is_on(schedule[schedule.size - 1], number) or engine.is_serviced(schedule.size) { return none }
  for hour in schedule.size..schedule.size + engine.minimum {
    if engine.is_serviced(hour) { return hour }
  }

  none
}

// The hours that are left once a schedule for the first ones has been obeyed.
pub fn World.after(self, obeyed: [Int]) -> World {
  var world = World { ..self, hours: @hours[obeyed.size..] }
  for number, edit engine in world.engines {
    engine.jobs = engine.jobs.map(((from, until)) => (from - obeyed.size, until - obeyed.size))
    for set in obeyed {
      engine.running_for = if is_on(set, number) { (engine.running_for else 0) + 1 } else { none }
    }
  }

  world
}

// What's printed

fn kw_or_dash(tenths: Int) -> Text {
  if tenths > 0 { kw_text(tenths) } else { "-" }
}

fn World.hourly_line(self, chosen: [Int], old_set: Int, hour: Int) -> Text {
  before = @set_before(chosen, hour)
  words = [0, 1, 2].map(number => match (is_on(before, number), is_on(chosen[hour], number)) {
    (false, true) => "START"
    (true, true) => "run"
    (true, false) => if @engines[number].is_serviced(hour) { "STOP/maint" } else { "STOP" }
    (false, false) => if @engines[number].is_serviced(hour) { "maint" } else { "-" }
  })

  var powers: List<Int> = [@lack(hour, chosen[hour])]
  if @has_essential() {
    powers.append([@essential_load(hour), @risk(hour, chosen[hour])])
  }

  cost = @cost(hour, before, chosen[hour])
  old_names = [0, 1, 2].filter(number => is_on(old_set, number)).map(number => names[number])
  "{time_text(hour)} {kw_text(@hours[hour].load)} {words.join(" ")} "
    + "{powers.map(kw_or_dash).join(" ")} "
    + "{litres_text(cost.running + cost.starting)} {litres_text(cost.boiler)} "
    + "{if old_set == 0 { "-" } else { old_names.join("+") }}"
}

// The running, starting, boiler and total fuel.
fn World.totals(self, schedule: [Int]) -> [Int; 4] {
  costs =
    List.filled_by(schedule.size, hour => @cost(hour, @set_before(schedule, hour), schedule[hour]))
  [
    costs.sum(cost => cost.running),
    costs.sum(cost => cost.starting),
    costs.sum(cost => cost.boiler),
    costs.sum(cost => cost.total()),
  ]
}

fn World.shortfall_lines(self, chosen: [Int]) -> List<Text> {
  var lines = List<Text>()
  for hour, set in chosen {
    if @lack(hour, set) == 0 { continue }
    shed = @hours[hour].load - @capacity(set)
    part = if shed > 0 {
      "{kw_text(shed)} kW of it load that must be shed"
    } else {
      "all of it reserve"
    }

    lines.push("{time_text(hour)} {kw_text(@lack(hour, set))} kW short, {part}")
  }

  if lines.is_empty() {
    return ["The load and the reserve are covered in every hour."]
  }

  lines.insert(
    0,
    "SHORTFALL in {lines.size.with_noun("hour")}, even with every machine running that may:",
  )
  lines
}

// What an hour's line would end with, or "" if nothing is at risk.
fn World.loss(self, hour: Int, set: Int) -> Text {
  if @risk(hour, set) == 0 { return "" }
  cause =
    @trips(set).first().map(number => "if {names[number]} trips") else "with no machine running"
  "{kw_text(@risk(hour, set))} kW lost {cause}"
}

fn World.risk_lines(self, chosen: [Int]) -> List<Text> {
  losses = List.filled_by(chosen.size, hour => @loss(hour, chosen[hour]))
  hour_count = losses.count(loss => loss != "")
  if hour_count == 0 { return ["The essential load survives a trip in every hour."] }

  var lines: List<Text> = [
    "AT RISK in {hour_count.with_noun("hour")}, even with every machine running that may:",
  ]
  for hour, loss in losses {
    if loss == "" or (hour > 0 and losses[hour - 1] == loss) { continue }
    length = losses[hour..].find_where(later => later != loss) else (losses.size - hour)
    lines.push("{time_text(hour)} for {length.with_noun("hour")} {loss}")
  }

  lines
}

fn World.verdict_line(self, solution: Solution) -> Text {
  saving = @totals(@old_schedule())[3] - solution.best.fuel
  comparison =
    "This schedule burns {litres_text(saving.abs())} L {if saving < 0 { "more" } else { "less" }}."
  match solution.verdict {
    :old_kept => "The old schedule is kept: it's valid, and the search found none that burns less."
    :old_burns_more => "{comparison} The old one is valid too."
    :old_invalid => "{comparison} The old one isn't valid"
  }
}

// The report, with one space between cells, and no reason for an old schedule's being invalid.
pub fn World.report_lines(self, solution: Solution, chosen: [Int]) -> List<Text> {
  old_sets = @old_schedule()
  trip_columns = if @has_essential() { " Essential kW At risk kW" } else { "" }
  var lines: List<Text> = [
    "Hour Load kW {names.join(" ")} Short kW{trip_columns} Engines L Boiler L Old module",
  ]
  for hour, old_set in old_sets { lines.push(@hourly_line(chosen, old_set, hour)) }
  lines.append([
    "",
    "Fuel in litres Running Starting Boiler Total",
    "This schedule {@totals(chosen).map(litres_text).join(" ")}",
    "Old module {@totals(old_sets).map(litres_text).join(" ")}",
    "",
    @verdict_line(solution),
    "",
  ])
  lines.append(@shortfall_lines(chosen))

  if solution.ignoring_trips is some(ignoring_trips) {
    lines.append([
      "",
      "Trip cover costs {litres_text(solution.best.fuel - ignoring_trips.fuel)} L.",
    ])
    lines.append(@risk_lines(chosen))
  }

  lines
}

// It's copied out of the report, as the technician used to do: each row's starts, then its stops.
pub fn World.sheet_from(self, report: Str) -> Text {
  var lines = List<Text>()
  for hour, row in report.lines()[1..@hours.size + 1] {
    words = row.words().list()[3..6]
    for deed in ["START", "STOP"] {
      for number, word in words {
        if word.starts_with(deed) { lines.push("{time_text(hour)}  {word} {names[number]}") }
      }
    }
  }

  running = [0, 1, 2].filter(number => is_on(@first_set(), number)).map(number => names[number])
  """
    Switching for {@hours.size.with_noun("hour")} from {time_text(0)}
    Already running: {if running.is_empty() { "-" } else { running.join("+") }}

    {if lines.is_empty() { "No starts or stops." } else { lines.join("\n") }}

    """
}

// Each list runs from its heading to the next blank line, or to the end.
pub fn lists_from(report: Str) -> Text {
  var lists = ""
  for heading in ["\nSHORTFALL in ", "\nAT RISK in "] {
    (_, some(rest)) = report.cut_text(heading) else continue
    lists.add("{heading}{rest.cut_text("\n\n").0.trim_end()}\n")
  }

  lists
}

pub fn World.warnings(self, chosen: [Int]) -> Text {
  var lines = ""
  for number, name in names {
    for (from, until) in @engines[number].jobs {
      if any hour in from..until { hour >= 0 } { continue }
      lines.add("Warning: {name}'s maintenance from {time_text(from)} until {time_text(until)} ")
      lines.add("is already over.\n")
    }
  }

  for number, name in names {
    hour = @blocked_at(chosen, number) else continue
    lines.add("Warning: {name} is left stopped, and can't start before its maintenance at ")
    lines.add("{time_text(hour)}. Plan past that hour.\n")
  }

  lines
}

// Drawn worlds

// A curve may bend either way, or even fall.
fn draw_curve(edit rng: random.Rng, step: Int) -> List<Int> {
  var points = List<Int>()
  for at in 0..5 { points.push(at * step + rng.below(2 * step)) }
  points
}

fn draw_engine(edit rng: random.Rng, hour_count: Int, grain: Int) -> Engine {
  // Jobs may overlap, come in any order, and be before the forecast or after it.
  var jobs = List<(Int, Int)>()
  for _ in 0..rng.below(2 + hour_count / 20) {
    from = rng.below(hour_count + 8) - 4
    jobs.push((from, from + 1 + rng.below(5)))
  }

  rating = (300 + rng.below(1200)) / grain * grain
  Engine {
    rating,
    fuel: draw_curve(edit rng, rating / 2),
    heat: draw_curve(edit rng, rating / 5),
    start_fuel: rng.below(900),
    minimum: if rng.below(2) == 0 { 1 } else { 2 + rng.below(5) },
    running_for: if rng.below(2) == 0 { rng.below(6) } else { none },
    jobs,
  }
}

// In half of the worlds, power comes in tens of kW, so that loads land exactly on the thresholds.
pub fn draw_world(seed: Int, hour_count: Int) -> World {
  var rng = random.new(seed)
  grain = if rng.below(2) == 0 { 100 } else { 1 }

  // The old schedule is seldom the best unless the load is steady.
  steady_hours = if rng.below(4) == 0 { 40 } else { 2 }
  peak = 600 + rng.below(2400)
  var engines = List<Engine>(), hours = List<Hour>(), load = rng.below(peak)
  for _ in 0..3 { engines.push(draw_engine(edit rng, hour_count, grain)) }
  for _ in 0..hour_count {
    if rng.below(steady_hours) == 0 { load = rng.below(peak) }
    hours.push(Hour { load: load / grain * grain, heat: rng.below(peak) })
  }

  World { engines, hours, reserve: rng.below(250) / grain * grain, boiler_rate: rng.below(300) }
}

// The same world with figures for trips, any of which may be left out. They're often in tens of kW,
// so that machines tie, and what's at risk stays the same from hour to hour.
pub fn draw_world_with_trips(seed: Int, hour_count: Int) -> World {
  var world = draw_world(seed, hour_count), rng = random.new(~seed)
  grain = if rng.below(3) == 0 { 1 } else { 100 }
  if rng.below(4) > 0 { world.essential = rng.below(1500) / grain * grain }
  for edit engine in world.engines {
    if rng.below(2) == 0 { engine.trip = (300 + rng.below(500)) / grain * grain }
  }

  if rng.below(2) == 0 {
    for edit hour in world.hours {
      if rng.below(3) == 0 {
        hour.essential = max(rng.below(2000) - 500, 0) / grain * grain
      }
    }
  }

  world
}

// The input files

// The forecast begins six hours before a leap day.
fn time_text(hour: Int) -> Text {
  date = time.Date { year: 2028, month: 2, day: 29 }.plus_days((hour - 6).floor_div(24))
    else panic("a test's hours are near that day")
  "{date} {(hour - 6).floor_mod(24).zero_pad(2)}:00"
}

fn kw_text(tenths: Int) -> Text { "{tenths / 10}.{tenths % 10}" }

fn litres_text(hundredths: Int) -> Text { "{hundredths / 100}.{(hundredths % 100).zero_pad(2)}" }

pub const names: List<Text> = ["Adelie", "Gentoo", "Emperor"]

fn json_object(fields: [(Str, Text)]) -> Text {
  "\{" + fields.map(((key, value)) => "\"{key}\": {value}").join(", ") + "}"
}

fn json_list(items: [Text]) -> Text { "[{items.join(", ")}]" }

fn Engine.json(self, name: Str) -> Text {
  jobs = @jobs.map(((from, until)) => json_object([
    ("from", "\"{time_text(from)}\""),
    ("until", "\"{time_text(until)}\""),
  ]))
  var fields: List<(Str, Text)> = [
    ("name", "\"{name}\""),
    ("rating_kw", kw_text(@rating)),
    ("litres_per_hour", json_list(@fuel.map(litres_text))),
    ("heat_kw", json_list(@heat.map(kw_text))),
    ("start_litres", litres_text(@start_fuel)),
    ("min_run_hours", "{@minimum}"),
    ("maintenance", json_list(jobs)),
  ]
  if @running_for is some(hours) { fields.push(("running_for_hours", "{hours}")) }
  if @trip is some(power) { fields.push(("trip_kw", kw_text(power))) }
  json_object(fields)
}

pub fn World.station_file(self) -> Text {
  var fields: List<(Str, Text)> = [
    ("reserve_kw", kw_text(@reserve)),
    ("boiler_litres_per_kwh", "0.{@boiler_rate.zero_pad(3)}"),
    ("generators", json_list([0, 1, 2].map(number => @engines[number].json(names[number])))),
  ]
  if @essential is some(power) { fields.push(("essential_kw", kw_text(power))) }
  json_object(fields)
}

// The columns are in an unusual order, and there's one to be ignored.
pub fn World.forecast_file(self) -> Text {
  has_column = @hours.any(demand => demand.essential is not none)
  var text = "{if has_column { "essential_kw," } else { "" }}heat_kw,wind,time,load_kw\n"
  for hour, demand in @hours {
    if has_column { text.add("{demand.essential.map(kw_text) else ""},") }
    text.add("{kw_text(demand.heat)},gale,{time_text(hour)},{kw_text(demand.load)}\n")
  }

  text
}

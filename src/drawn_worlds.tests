// Gives the command drawn worlds. It reads the schedule off the printed words, as the technician
// would, has the model judge it, and expects the report, the sheet and the warnings that the model
// would give.
import server/scenarios { CommandResult, write_file }
import ./main { run_report, run_sheet, with_example }
import ./model { Solution, World, draw_world, draw_world_with_trips, lists_from }

pub fn run_report_on(world: World) -> CommandResult {
  write_file("station.json", world.station_file())
  write_file("forecast.csv", world.forecast_file())
  run_report()
}

pub fn read_schedule(world: World, stdout: Str) -> List<Int> {
  stdout.lines()[1..world.hours.size + 1].map(line => {
    words = line.words().list()
    [0, 1, 2].sum(number => if words[3 + number] is "START" | "run" { 1 << number } else { 0 })
  })
}

type Outcome =
  | refused
  | old_kept
  | old_burns_more
  | old_invalid
  | short
  | never_short
  | stop_for_job
  | never_at_risk
  | at_risk_alone
  | at_risk_and_short
  | trip_cover_is_free
  | trip_cover_costs_fuel
  | left_stopped
  | past_job

fn outcomes_of(solution: Solution, report: CommandResult) -> List<Outcome> {
  best = solution.best
  var outcomes: List<Outcome> = [if best.lack > 0 { :short } else { :never_short }]
  outcomes.push(match solution.verdict {
    :old_kept => :old_kept
    :old_burns_more => :old_burns_more
    :old_invalid => :old_invalid
  })

  if solution.ignoring_trips is some(ignoring_trips) {
    is_free = best.fuel <= ignoring_trips.fuel
    outcomes.push(if is_free { :trip_cover_is_free } else { :trip_cover_costs_fuel })
    outcomes.push(match (best.risk > 0, best.lack > 0) {
      (false, _) => :never_at_risk
      (true, false) => :at_risk_alone
      (true, true) => :at_risk_and_short
    })
  }

  if report.stdout.contains("STOP/maint") { outcomes.push(:stop_for_job) }
  if report.stderr.contains("left stopped") { outcomes.push(:left_stopped) }
  if report.stderr.contains("already over") { outcomes.push(:past_job) }
  outcomes
}

fn expect_refusal(report: CommandResult) {
  expect report.exit_code == 2 and report.stdout == ""
  expect report.stderr.contains("its maintenance begins before its minimum time is up")
  expect run_sheet() == report
}

fn expect_best_schedule(world: World, solution: Solution, chosen: [Int]) {
  expect world.score(chosen) == solution.best
  if solution.verdict is :old_kept { expect chosen == world.old_schedule() }
  if solution.ignoring_trips is some(ignoring_trips) {
    expect ignoring_trips.lack == solution.best.lack
  }
}

fn expect_right_report(world: World, solution: Solution, chosen: [Int], report: CommandResult) {
  // The padding, and the reason that an old schedule is invalid, are left to report.tests.
  printed = report.stdout.lines().map(line => line.cut_text(": at ").0.words().list().join(" "))
  expect printed == world.report_lines(solution, chosen)
  expect report.stderr == world.warnings(chosen)
}

fn expect_right_sheet(world: World, report: CommandResult) {
  expect run_sheet() == CommandResult {
    exit_code: report.exit_code,
    stdout: world.sheet_from(report.stdout),
    stderr: lists_from(report.stdout) + report.stderr,
  }
}

// Expects the command to agree with the model, and returns what this world turned out to show.
fn compare_with_model(world: World, tries_all: Bool) -> List<Outcome> {
  report = run_report_on(world)
  solution = world.solve(tries_all) else {
    expect_refusal(report)
    return [:refused]
  }

  expect report.exit_code == solution.exit_code()
  chosen = read_schedule(world, report.stdout)
  expect_best_schedule(world, solution, chosen)
  expect_right_report(world, solution, chosen, report)
  expect_right_sheet(world, report)
  outcomes_of(solution, report)
}

// The draws have to reach every outcome, or the test would say less than it seems to.
fn compare_drawn_worlds(world_count: Int, hour_count: Int, tries_all: Bool) {
  var outcomes = Set<Outcome>()
  with_example(
    () => for seed in 0..world_count {
      outcomes.extend(compare_with_model(draw_world(seed, hour_count), tries_all))
      outcomes.extend(compare_with_model(draw_world_with_trips(seed, hour_count), tries_all))
    }
  )

  expect Outcome.all.filter(outcome => not outcomes.has(outcome)).is_empty()
}

test "the report has the best of every schedule of six hours" with scenarios {
  set_time_limit(120s)
  compare_drawn_worlds(100, 6, tries_all: true)
}

test "the report has the best schedule for a day and a half" with scenarios {
  set_time_limit(120s)
  compare_drawn_worlds(100, 36, tries_all: false)
}

test "the report has the best schedule for any length up to a week" (seed: Int, extra_hours: u8)
    with scenarios {
  set_time_limit(120s)
  with_example(
    () => _ = compare_with_model(draw_world(seed, 1 + extra_hours % 168), tries_all: false)
  )
}

test "the report has the best trip cover for any length up to a week" (seed: Int, extra_hours: u8)
    with scenarios {
  set_time_limit(120s)
  world = draw_world_with_trips(seed, 1 + extra_hours % 168)
  with_example(() => _ = compare_with_model(world, tries_all: false))
}

// When one machine may run. Hours are counted from the first of the forecast, which is hour 0.
import ./station { Generator, HoursRun, MinHours, Rating }
import ./station_rules { are_limits_of, is_trapped }
import ./units { ClockHour }

pub data Window { from: Int, until: Int } where from < until

pub data Limits {
  rating: Rating,
  trip_rating: Rating,
  min_hours: MinHours,
  running_for: HoursRun?,
  maintenance: List<Window>,
}

pub fn Limits.of(generator: Generator, first_hour: ClockHour) -> Limits {
  claim are_limits_of(result, generator, first_hour)
  claim result.can_finish_run() == not is_trapped(generator, first_hour)

  Limits {
    rating: generator.rating_kw,
    trip_rating: generator.trip_rating(),
    min_hours: generator.min_run_hours,
    running_for: generator.running_for_hours,
    maintenance: generator.maintenance.map(job => Window {
      from: job.from.hours_after(first_hour),
      until: job.until.hours_after(first_hour),
    }),
  }
}

pub fn Limits.was_running(self) -> Bool { @running_for is not none }

// What's left of the minimum time of a run that began before the forecast.
pub fn Limits.hours_owed(self) -> Int {
  if @running_for is some(hours) { max(@min_hours - hours, 0) } else { 0 }
}

pub fn Limits.is_in_maintenance(self, hour: Int) -> Bool {
  @maintenance.any(window => window.from <= hour < window.until)
}

// Whether no maintenance falls in the `length` hours that begin with `hour`.
fn Limits.is_free_for(self, hour: Int, length: Int) -> Bool {
  @maintenance.all(window => window.until <= hour or window.from - hour >= length)
}

// A start needs room for the whole minimum time, even where that runs past the forecast.
pub fn Limits.may_start(self, hour: Int) -> Bool { @is_free_for(hour, @min_hours) }

// Whether it can finish the minimum time of the run that it's in before its maintenance begins.
pub fn Limits.can_finish_run(self) -> Bool { @hours_owed() == 0 or @is_free_for(0, @hours_owed()) }

pub fn Limits.may_run(self, hour: Int, ran_before: Bool) -> Bool {
  if ran_before { not @is_in_maintenance(hour) } else { @may_start(hour) }
}

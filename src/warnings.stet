part of report

// The warnings that follow the report or the sheet. warnings_wording.stet has what they must say.

// A job that's over may have been typed with the wrong year. It's empty for any other job.
fn Report.past_job_line(self, machine: Machine, job: Maintenance) -> Text {
  claim result == expected_past_job_line(self, machine, job)

  if job.until.hours_after(@forecast[0].time) > 0 { return "" }
  "Warning: {@name(machine)}'s maintenance from {job.from} until {job.until} is already over.\n"
}

fn Report.past_job_lines(self, machine: Machine) -> Text {
  claim result == expected_past_job_lines(self, machine)

  var lines = ""
  for job in @station.generators[machine].maintenance { lines.add(@past_job_line(machine, job)) }
  lines
}

// The hour of maintenance that keeps a stopped machine from starting just after the forecast.
fn Report.blocked_at(self, machine: Machine) -> ClockHour? {
  proved require is_consistent(self)
  claim (result is not none) == is_left_stopped(self, machine)
  claim if result is some(time) { is_next_maintenance(self, machine, time) }

  next_hour = @forecast.size
  limits = @rules.machines[machine]
  if has(@plan.chosen.lineups[next_hour - 1], machine)
      or limits.is_in_maintenance(next_hour)
      or limits.may_start(next_hour) {
    return none
  }

  first = @forecast[0].time
  starts = @station.generators[machine].maintenance.map(job => job.from)
  starts.filter(time => time.hours_after(first) > next_hour).min_by(time => time.hours_after(first))
}

fn Report.left_stopped_line(self, machine: Machine) -> Text {
  proved require is_consistent(self)
  claim result == expected_left_stopped_line(self, machine, @blocked_at(machine))

  time = @blocked_at(machine) else return ""
  "Warning: {@name(machine)} is left stopped, and can't start before its maintenance at {time}. "
    + "Plan past that hour.\n"
}

// A line for each thing that the schedule's own hours don't show. It's empty if there's none.
pub fn Report.warnings(self) -> Text {
  proved require is_consistent(self)
  claim result
    == expected_past_job_lines(self, 0)
      + expected_past_job_lines(self, 1)
      + expected_past_job_lines(self, 2)
      + expected_left_stopped_line(self, 0, @blocked_at(0))
      + expected_left_stopped_line(self, 1, @blocked_at(1))
      + expected_left_stopped_line(self, 2, @blocked_at(2))

  past_jobs = @past_job_lines(0) + @past_job_lines(1) + @past_job_lines(2)
  past_jobs + @left_stopped_line(0) + @left_stopped_line(1) + @left_stopped_line(2)
}

// What the warnings have to say, for the claims. It calls none of the code in warnings.stet.
// replanning.stet checks `is_left_stopped` against the harm that it's there to prevent.
import ./lineup { Machine }
import ./report { Report }
import ./report_wording { expected_name }
import ./station { Maintenance }
import ./station_rules { is_due }
import ./supply { is_running }
import ./units { ClockHour }

pub spec fn expected_past_job_line(report: Report, machine: Machine, job: Maintenance) -> [u8] {
  if report.forecast[0].time.number() < job.until.number() { return [] }
  "Warning: "
    + expected_name(report, machine)
    + "'s maintenance from {job.from} until {job.until} is already over.\n"
}

pub spec fn expected_past_job_lines(report: Report, machine: Machine) -> [u8] {
  report.station.generators[machine].maintenance.flat_map(
    job => expected_past_job_line(report, machine, job)
  )
}

// The number of the ClockHour that follows the forecast's last.
spec fn hour_after(report: Report) -> Int {
  report.forecast[0].time.number() + report.forecast.size
}

// It's off in the last hour and free in the next, but a run from there would meet its maintenance.
pub spec fn is_left_stopped(report: Report, machine: Machine) -> Bool {
  generator = report.station.generators[machine]
  next = hour_after(report)
  not is_running(report, machine, report.forecast.size - 1)
    and not is_due(generator, next)
    and any job in generator.maintenance {
      next < job.from.number() < next + generator.min_run_hours
    }
}

// It's the machine's first hour of maintenance after the forecast.
pub spec fn is_next_maintenance(report: Report, machine: Machine, time: ClockHour) -> Bool {
  generator = report.station.generators[machine]
  time.number() >= hour_after(report)
    and is_due(generator, time.number())
    and every earlier in hour_after(report)..time.number() { not is_due(generator, earlier) }
}

pub spec fn expected_left_stopped_line(
  report: Report,
  machine: Machine,
  blocked_at: ClockHour?,
) -> [u8] {
  time = blocked_at else return []
  "Warning: "
    + expected_name(report, machine)
    + " is left stopped, and can't start before its maintenance at {time}. Plan past that hour.\n"
}

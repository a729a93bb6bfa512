// What the sheet has to say, for the claims. It calls none of the code in sheet.stet.
import ./lineup { Machine, machine_count }
import ./report { Report, Switch }
import ./report_wording { expected_name, expected_names_in, in_hours, is_word_for }
import ./station_rules { is_due }
import ./supply { is_running }

spec fn is_switched(report: Report, machine: Machine, hour: Int) -> Bool {
  is_running(report, machine, hour) != is_running(report, machine, hour - 1)
}

pub spec fn is_switch(report: Report, switch: Switch) -> Bool {
  switch.hour < report.forecast.size
    and is_switched(report, switch.machine, switch.hour)
    and switch.is_start == is_running(report, switch.machine, switch.hour)
}

// By the hour, then starts before stops, and then in the station file's order.
spec fn comes_before(earlier: Switch, later: Switch) -> Bool {
  if earlier.hour != later.hour { return earlier.hour < later.hour }
  if earlier.is_start != later.is_start { return earlier.is_start }
  earlier.machine < later.machine
}

// Each start and stop in the hours `from..until` is listed once, in order, and nothing else is.
pub spec fn are_switches(report: Report, switches: [Switch], from: Int, until: Int) -> Bool {
  (every switch in switches { from <= switch.hour < until and is_switch(report, switch) })
    and (every later in 0..switches.size {
      every earlier in 0..later { comes_before(switches[earlier], switches[later]) }
    })
    and every hour in from..until {
      every machine in 0..machine_count {
        if is_switched(report, machine, hour) {
          switches.any(switch => switch.hour == hour and switch.machine == machine)
        }
      }
    }
}

// The START, STOP or STOP/maint in its line.
spec fn word_on_sheet(report: Report, switch: Switch) -> [u8] {
  demand = report.forecast.get(switch.hour) else return []
  if switch.is_start { return "START" }
  is_in_maintenance = is_due(report.station.generators[switch.machine], demand.time.number())
  if is_in_maintenance { "STOP/maint" } else { "STOP" }
}

pub spec fn expected_switch_line(report: Report, switch: Switch) -> [u8] {
  demand = report.forecast.get(switch.hour) else return []
  "{demand.time}  "
    + word_on_sheet(report, switch)
    + " "
    + expected_name(report, switch.machine)
    + "\n"
}

pub spec fn expected_switch_lines(report: Report, switches: [Switch]) -> [u8] {
  if switches.is_empty() { return "No starts or stops.\n" }
  switches.flat_map(switch => expected_switch_line(report, switch))
}

pub spec fn expected_sheet(report: Report, switches: [Switch]) -> [u8] {
  "Switching for "
    + in_hours(report.forecast.size)
    + " from {report.forecast[0].time}\nAlready running: "
    + expected_names_in(
      report,
      is_running(report, 0, -1),
      is_running(report, 1, -1),
      is_running(report, 2, -1),
    )
    + "\n\n"
    + expected_switch_lines(report, switches)
}

// The rest of this file checks the sheet against the harm that it could do, for a technician who
// sees nothing else.

// A machine has a line in an hour exactly if the report's word is a START or a STOP of either kind,
// and the line has that word.
pub proof fn sheet_matches_the_report(
  report: Report,
  switches: [Switch],
  machine: Machine,
  hour: Size,
  word: [u8],
) {
  require are_switches(report, switches, 0, report.forecast.size)
  require is_word_for(report, machine, hour, word)
  claim switches.any(switch => switch.hour == hour and switch.machine == machine)
    == (word == "START" or word == "STOP" or word == "STOP/maint")
  claim every switch in switches {
    if switch.hour == hour and switch.machine == machine { word_on_sheet(report, switch) == word }
  }
}

// Whether a machine is on in an hour, after someone has gone down the sheet and done what each line
// says, if its time has come.
spec fn is_left_on_by(report: Report, switches: [Switch], machine: Machine, hour: Int) -> Bool {
  switch =
    switches.last() else return report.station.generators[machine].running_for_hours is not none
  if switch.machine == machine and switch.hour <= hour {
    return word_on_sheet(report, switch) == "START"
  }

  is_left_on_by(report, switches[..switches.size - 1], machine, hour)
}

// Doing that runs exactly the schedule that the report would print.
pub proof fn obeying_the_sheet_runs_the_schedule(
  report: Report,
  switches: [Switch],
  machine: Machine,
  hour: Size,
) {
  require are_switches(report, switches, 0, report.forecast.size), hour < report.forecast.size
  claim is_left_on_by(report, switches, machine, hour) == is_running(report, machine, hour)

  obeying_the_first_lines(report, switches, switches.size, machine, hour)
}

// The same for the first `count` lines, if no later one is for that machine by that hour.
proof fn obeying_the_first_lines(
  report: Report,
  switches: [Switch],
  count: Int,
  machine: Machine,
  hour: Size,
) {
  require are_switches(report, switches, 0, report.forecast.size), hour < report.forecast.size
  require 0 <= count <= switches.size
  require every index in count..switches.size {
    switches[index].machine != machine or switches[index].hour > hour
  }

  decreases count

  claim is_left_on_by(report, switches[..count], machine, hour) == is_running(report, machine, hour)

  if count == 0 {
    stays_unless_switched(report, machine, -1, hour)
  } else if switches[count - 1].machine == machine and switches[count - 1].hour <= hour {
    stays_unless_switched(report, machine, switches[count - 1].hour, hour)
  } else {
    obeying_the_first_lines(report, switches, count - 1, machine, hour)
  }
}

proof fn stays_unless_switched(report: Report, machine: Machine, from: Int, to: Int) {
  require from <= to, every hour in from + 1..to + 1 { not is_switched(report, machine, hour) }
  decreases to - from

  claim is_running(report, machine, to) == is_running(report, machine, from)

  if from < to { stays_unless_switched(report, machine, from, to - 1) }
}

// Whatever is above a START on the sheet is from an earlier hour, or is a START too.
pub proof fn no_stop_comes_before_its_relief(
  report: Report,
  switches: [Switch],
  above: Size,
  below: Size,
) {
  require are_switches(report, switches, 0, report.forecast.size), above < below < switches.size
  require word_on_sheet(report, switches[below]) == "START"
  claim switches[above].hour < switches[below].hour
    or word_on_sheet(report, switches[above]) == "START"
}

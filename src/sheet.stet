part of report

// The sheet of starts and stops that `--switches` prints. sheet_wording.stet has what it must say.

// A start or a stop, at the beginning of its hour.
pub data Switch { hour: Size, machine: Machine, is_start: Bool }

// The starts come first, so that no machine is taken off before its relief is on.
fn Report.switches_in(self, hour: Size) -> List<Switch> {
  proved require is_consistent(self) and hour < @forecast.size
  claim are_switches(self, result, hour, hour + 1)

  before = @rules.lineup_before(@plan.chosen.lineups, hour)
  after = @plan.chosen.lineups[hour]
  var starts = List<Switch>(), stops = List<Switch>()
  for machine in 0..machine_count {
    match (has(before, machine), has(after, machine)) {
      (false, true) => starts.push(Switch { hour, machine, is_start: true })
      (true, false) => stops.push(Switch { hour, machine, is_start: false })
      (true, true) | (false, false) => {}
    }
  }

  starts + stops
}

fn Report.switches(self) -> List<Switch> {
  proved require is_consistent(self)
  claim are_switches(self, result, 0, @forecast.size)

  var switches = List<Switch>()
  for hour in 0..@forecast.size { switches.append(@switches_in(hour)) }
  switches
}

fn Report.switch_line(self, switch: Switch) -> Text {
  proved require is_consistent(self) and is_switch(self, switch)
  claim result == expected_switch_line(self, switch)

  word = @word(switch.machine, switch.hour)
  "{@forecast[switch.hour].time}  {word} {@name(switch.machine)}\n"
}

fn Report.switch_lines(self, switches: [Switch]) -> Text {
  proved require is_consistent(self) and every switch in switches { is_switch(self, switch) }
  claim result == expected_switch_lines(self, switches)

  if switches.is_empty() { return "No starts or stops.\n" }

  var lines = ""
  for index, switch in switches {
    invariant lines == switches[..index].flat_map(done => expected_switch_line(self, done))

    lines.add(@switch_line(switch))
  }

  lines
}

// What `--switches` prints in place of the report.
pub fn Report.sheet(self) -> Text {
  proved require is_consistent(self)
  claim result == expected_sheet(self, @switches())

  "Switching for {@forecast.size.with_noun("hour", "hours")} from {@forecast[0].time}\n"
    + "Already running: {@names_in(@rules.initial_lineup())}\n\n"
    + @switch_lines(@switches())
}

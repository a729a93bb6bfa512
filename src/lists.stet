part of report

// The lists of the hours that are short or at risk. They're in the report, or else follow the sheet
// on standard error. lists_wording.stet has what they must say.

// What's missing from the load plus the reserve in one hour, and how much of that is load.
pub data Shortfall { hour: Int, missing: Kw, shed: Kw }

pub fn Report.shortfalls(self) -> List<Shortfall> {
  proved require is_consistent(self)
  claim are_shortfalls(self, result)
  claim result.is_empty() == is_never_short(self)

  var shortfalls = List<Shortfall>()
  for hour, lineup in @plan.chosen.lineups {
    invariant every shortfall in shortfalls {
      shortfall.hour < hour and is_shortfall(self, shortfall)
    }

    missing = @rules.shortfall(hour, lineup)
    if missing > 0 {
      shortfalls.push(Shortfall { hour, missing, shed: max(missing - @station.reserve_kw, 0) })
    }
  }

  shortfalls
}

fn Report.shortfall_line(self, shortfall: Shortfall) -> Text {
  claim result == expected_shortfall_line(self, shortfall)

  part = if shortfall.shed > 0 {
    "{shortfall.shed} kW of it load that must be shed"
  } else {
    "all of it reserve"
  }

  "{@forecast[shortfall.hour].time}  {shortfall.missing} kW short, {part}\n"
}

fn Report.shortfall_lines(self, shortfalls: [Shortfall]) -> Text {
  claim result == expected_shortfall_lines(self, shortfalls)

  if shortfalls.is_empty() {
    return "The load and the reserve are covered in every hour.\n"
  }

  var lines = "SHORTFALL in {shortfalls.size.with_noun("hour", "hours")}, "
  lines.add("even with every machine running that may:\n")
  for shortfall in shortfalls { lines.add(@shortfall_line(shortfall)) }
  lines
}

// A stretch of hours in which the same trip would lose the same load. `until` is the hour after it,
// and `worst_trip` is none if no machine is running.
pub data Risk { from: Int, until: Int, lost: Kw, worst_trip: Machine? }

pub fn Report.risks(self) -> List<Risk> {
  proved require is_consistent(self)
  claim are_risks(self, result, @forecast.size)
  claim result.is_empty() == is_never_at_risk(self)

  var risks = List<Risk>()
  for hour, lineup in @plan.chosen.lineups {
    invariant are_risks(self, risks, hour)

    lost = @rules.at_risk(hour, lineup)
    if lost == 0 { continue }
    worst_trip = @rules.worst_trip(lineup)
    if risks.last() is some(last)
        and last.until == hour
        and last.lost == lost
        and last.worst_trip == worst_trip {
      risks[risks.size - 1].until += 1
    } else {
      risks.push(Risk { from: hour, until: hour + 1, lost, worst_trip })
    }
  }

  risks
}

fn Report.risk_line(self, risk: Risk) -> Text {
  claim result == expected_risk_line(self, risk)

  cause = if risk.worst_trip is some(machine) {
    "if {@name(machine)} trips"
  } else {
    "with no machine running"
  }

  length = (risk.until - risk.from).with_noun("hour", "hours")
  "{@forecast[risk.from].time} for {length}  {risk.lost} kW lost {cause}\n"
}

fn Report.risk_lines(self, risks: [Risk]) -> Text {
  claim result == expected_risk_lines(self, risks)

  if risks.is_empty() { return "The essential load survives a trip in every hour.\n" }

  hour_count = risks.sum(risk => risk.until - risk.from)
  var lines = "AT RISK in {hour_count.with_noun("hour", "hours")}, "
  lines.add("even with every machine running that may:\n")
  for risk in risks { lines.add(@risk_line(risk)) }
  lines
}

// The report's lists of what's short and what's at risk, each after a blank line. The sheet has no
// room for them, but they have to be told. It's empty if there's nothing to list.
pub fn Report.lists(self) -> Text {
  proved require is_consistent(self)
  claim result == expected_lists(self, @shortfalls(), @risks())

  shortfalls = @shortfalls()
  risks = @risks()
  var lists = ""
  if not shortfalls.is_empty() { lists.add("\n" + @shortfall_lines(shortfalls)) }
  if not risks.is_empty() { lists.add("\n" + @risk_lines(risks)) }
  lists
}

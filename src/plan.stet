// Chooses between the schedule that the search proposes and the old module's, and works out what
// trip cover costs.
import ./fuel { FuelTable, Usage, fuel_of, is_usage_of }
import ./lineup { Lineup }
import ./rules { Breach, Rules, is_first_breach }
import ./search
import ./validity { is_valid, is_valid_ignoring_trips }

pub data Schedule { lineups: List<Lineup>, usage: Usage }

pub type Verdict = old_is_invalid(Breach) | old_burns_more | old_is_kept

pub data Plan {
  chosen: Schedule,
  old_schedule: Schedule,  // What the old C module would run.
  verdict: Verdict,
  // The best schedule if no load were essential, or none if no load is.
  ignoring_trips: Schedule? = none,
}

spec fn is_counted(rules: Rules, table: FuelTable, schedule: Schedule) -> Bool {
  is_usage_of(schedule.usage, table, rules.initial_lineup(), schedule.lineups)
}

fn Schedule.of(rules: Rules, table: FuelTable, lineups: [Lineup]) -> Schedule {
  Schedule { lineups, usage: table.usage(rules.initial_lineup(), lineups) }
}

spec fn is_best_ignoring_trips(rules: Rules, table: FuelTable, schedule: Schedule) -> Bool {
  is_valid_ignoring_trips(rules, schedule.lineups)
    and is_counted(rules, table, schedule)
    and every rival: List<Lineup> {
      if is_valid_ignoring_trips(rules, rival) {
        schedule.usage.exact_total() <= fuel_of(table, rules.initial_lineup(), rival)
      }
    }
}

fn best_ignoring_trips(rules: Rules, table: FuelTable) -> Schedule {
  claim is_best_ignoring_trips(rules, table, result)

  Schedule.of(rules, table, search.cheapest(rules.ignoring_trips(), table))
}

// A tie goes to the old schedule, since there's nothing to gain by changing it.
fn choose(rules: Rules, take proposed: Schedule, take old_schedule: Schedule) -> Plan {
  if rules.first_breach(old_schedule.lineups) is some(breach) {
    Plan { chosen: proposed, old_schedule, verdict: :old_is_invalid(breach) }
  } else if old_schedule.usage.total() > proposed.usage.total() {
    Plan { chosen: proposed, old_schedule, verdict: :old_burns_more }
  } else {
    Plan { chosen: old_schedule, old_schedule, verdict: :old_is_kept }
  }
}

pub fn Plan.of(rules: Rules, table: FuelTable, old_lineups: [Lineup]) -> Plan {
  claim is_valid(rules, result.chosen.lineups)
  claim every rival: List<Lineup> {
    if is_valid(rules, rival) {
      result.chosen.usage.exact_total() <= fuel_of(table, rules.initial_lineup(), rival)
    }
  }

  claim result.old_schedule.lineups == old_lineups
  claim is_counted(rules, table, result.chosen) and is_counted(rules, table, result.old_schedule)
  claim (result.verdict is :old_is_invalid(_)) == not is_valid(rules, old_lineups)
  claim if result.verdict is :old_is_invalid(breach) { is_first_breach(rules, old_lineups, breach) }
  claim if result.verdict is :old_is_kept { result.chosen.lineups == old_lineups }

  // A valid old schedule is only replaced by one that burns less.
  claim if is_valid(rules, old_lineups) and result.verdict is not :old_is_kept {
    result.chosen.usage.exact_total() < result.old_schedule.usage.exact_total()
  }

  claim (result.ignoring_trips is not none) == rules.has_essential_load()
  claim if result.ignoring_trips is some(ignoring_trips) {
    is_best_ignoring_trips(rules, table, ignoring_trips)
      and ignoring_trips.usage.exact_total() <= result.chosen.usage.exact_total()
  }

  proposed = search.cheapest(rules, table)
  var plan =
    choose(rules, Schedule.of(rules, table, proposed), Schedule.of(rules, table, old_lineups))
  if rules.has_essential_load() { plan.ignoring_trips = best_ignoring_trips(rules, table) }
  plan
}

// Replays the old module's switching, which sees one hour at a time. It's told which machines are
// in maintenance in that hour, and knows nothing of minimum times, starting fuel or heat.
import ./forecast { Forecast }
import ./lineup { Lineup, lineup_where }
import ./old_module { OldModule, Plant }
import ./rules { Rules }

pub fn old_schedule(plant: Plant, rules: Rules, forecast: Forecast) -> List<Lineup> {
  claim result.size == forecast.size

  var schedule = List<Lineup>()
  for hour, demand in forecast {
    before = rules.lineup_before(schedule, hour)
    locked_out = lineup_where(machine => rules.machines[machine].is_in_maintenance(hour))
    schedule.push(OldModule.next_lineup(plant, before, locked_out, demand.load_kw))
  }

  schedule
}

// Replays the old module's switching, which sees one hour at a time. It's told which machines are
// in maintenance in that hour, and knows nothing of minimum times, starting fuel or heat.
import ./forecast { Forecast }
import ./lineup { Lineup, has, lineup_where, machine_count }
import ./old_module { OldModule, Plant }
import ./rules { Rules }
import ./validity { is_serviced, runs }

// Each hour's lineup is the old module's answer, when it was told that hour's load, the machines
// that ran in the hour before and those that are in maintenance.
pub spec fn is_replay(schedule: [Lineup], plant: Plant, rules: Rules, forecast: Forecast) -> Bool {
  schedule.size == forecast.size
    and every hour in 0..schedule.size { is_answer(schedule, plant, rules, forecast, hour) }
}

spec fn is_answer(
  schedule: [Lineup],
  plant: Plant,
  rules: Rules,
  forecast: Forecast,
  hour: Int,
) -> Bool {
  0 <= hour < min(schedule.size, forecast.size)
    and any OldModule.next_lineup(asked_of, running, locked_out, load) returned next {
      next == schedule[hour]
        and asked_of == plant
        and load == forecast[hour].load_kw
        and every machine in 0..machine_count {
          has(running, machine) == runs(rules, schedule, machine, hour - 1)
            and has(locked_out, machine) == is_serviced(rules.machines[machine], hour)
        }
    }
}

pub fn old_schedule(plant: Plant, rules: Rules, forecast: Forecast) -> List<Lineup> {
  claim is_replay(result, plant, rules, forecast)

  var schedule = List<Lineup>()
  for hour, demand in forecast {
    before = rules.lineup_before(schedule, hour)
    locked_out = lineup_where(machine => rules.machines[machine].is_in_maintenance(hour))
    schedule.push(OldModule.next_lineup(plant, before, locked_out, demand.load_kw))
  }

  schedule
}

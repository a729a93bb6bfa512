// What a schedule burns. The old and the new schedule are both counted here, so that their totals
// can be compared.
import ./forecast { Demand, Forecast }
import ./lineup { Lineup, Machine, has, lineup_count, machine_count, per_lineup, per_machine }
import ./old_module { OldModule, Plant, is_plant_of }
import ./station { BoilerRate, Station }
import ./units { Fuel, Kw, Litres }

// What one lineup burns in one hour, apart from starts.
pub data Burn { running: Litres, boiler: Litres }

pub data FuelTable { hours: List<[Burn; lineup_count]>, start_litres: [Fuel; machine_count] }

// These say what's burned for the claims, in hundredths of a litre.
pub spec fn start_fuel(table: FuelTable, before: Lineup, lineup: Lineup) -> Int {
  (if has(lineup, 0) and not has(before, 0) { table.start_litres[0].units } else { 0 })
    + (if has(lineup, 1) and not has(before, 1) { table.start_litres[1].units } else { 0 })
    + (if has(lineup, 2) and not has(before, 2) { table.start_litres[2].units } else { 0 })
}

pub spec fn hour_fuel(table: FuelTable, initial: Lineup, schedule: [Lineup], hour: Int) -> Int {
  if hour < 0 or hour >= schedule.size or hour >= table.hours.size { return 0 }
  before = if hour == 0 { initial } else { schedule[hour - 1] }
  burned = table.hours[hour][schedule[hour]]
  start_fuel(table, before, schedule[hour]) + burned.running.units + burned.boiler.units
}

// The fuel of the first `hours` hours.
pub spec fn fuel_until(table: FuelTable, initial: Lineup, schedule: [Lineup], hours: Int) -> Int {
  if hours <= 0 { return 0 }
  fuel_until(table, initial, schedule, hours - 1) + hour_fuel(table, initial, schedule, hours - 1)
}

pub spec fn fuel_of(table: FuelTable, initial: Lineup, schedule: [Lineup]) -> Int {
  fuel_until(table, initial, schedule, schedule.size)
}

// It's the nearest hundredth of a litre to what the missing heat takes, and a half goes up.
spec fn makes_up_heat(boiler: Litres, demand: Kw, waste_heat: Kw, rate: BoilerRate) -> Bool {
  if waste_heat >= demand { return boiler == 0 }
  -50 < 100 * boiler.units - (demand.units - waste_heat.units) * rate.units <= 50
}

// The old module gave this running fuel for this station, lineup and load, and the boiler makes up
// for the heat in that same answer.
spec fn is_burn_of(burn: Burn, station: Station, demand: Demand, lineup: Lineup) -> Bool {
  any OldModule.run_hour(plant, running, load) returned output {
    is_plant_of(plant, station)
      and running == lineup
      and load == demand.load_kw
      and burn.running == output.fuel
      and makes_up_heat(burn.boiler, demand.heat_kw, output.heat, station.boiler_litres_per_kwh)
  }
}

pub spec fn is_table_of(table: FuelTable, station: Station, forecast: Forecast) -> Bool {
  (every machine in 0..machine_count {
    table.start_litres[machine] == station.generators[machine].start_litres
  })
    and table.hours.size == forecast.size
    and every hour in 0..forecast.size {
      every lineup in 0..lineup_count {
        is_burn_of(table.hours[hour][lineup], station, forecast[hour], lineup)
      }
    }
}

// The boiler makes up the heat that the generators don't give. Spare heat isn't stored.
fn boiler_fuel(demand: Kw, waste_heat: Kw, rate: BoilerRate) -> Litres {
  claim makes_up_heat(result, demand, waste_heat, rate)

  missing = max(demand - waste_heat, 0)

  // Tenths of a kWh times thousandths of a litre, rounded to hundredths of a litre.
  Litres.units((missing.units * rate.units + 50) / 100)
}

fn burn(plant: Plant, rate: BoilerRate, demand: Demand, lineup: Lineup) -> Burn {
  output = OldModule.run_hour(plant, lineup, demand.load_kw)
  Burn { running: output.fuel, boiler: boiler_fuel(demand.heat_kw, output.heat, rate) }
}

// Asks the old module about every lineup in every hour.
pub fn FuelTable.of(station: Station, forecast: Forecast) -> FuelTable {
  claim is_table_of(result, station, forecast)

  plant = Plant.of(station)
  rate = station.boiler_litres_per_kwh
  FuelTable {
    hours: forecast.map(demand => per_lineup(lineup => burn(plant, rate, demand, lineup))),
    start_litres: per_machine(machine => station.generators[machine].start_litres),
  }
}

fn FuelTable.start_of(self, machine: Machine, before: Lineup, lineup: Lineup) -> Litres {
  if has(lineup, machine) and not has(before, machine) { @start_litres[machine] } else { 0 }
}

pub fn FuelTable.starting(self, before: Lineup, lineup: Lineup) -> Litres {
  claim result.units == start_fuel(self, before, lineup)

  @start_of(0, before, lineup) + @start_of(1, before, lineup) + @start_of(2, before, lineup)
}

pub data Usage { running: Litres = 0, starting: Litres = 0, boiler: Litres = 0 }

pub spec fn Usage.exact_total(self) -> Int { @running.units + @starting.units + @boiler.units }

// The total is the schedule's fuel, and each of the three parts is under its own name.
pub spec fn is_usage_of(
  usage: Usage,
  table: FuelTable,
  initial: Lineup,
  schedule: [Lineup],
) -> Bool {
  usage.exact_total() == fuel_of(table, initial, schedule)
    and usage.running.units
      == range_list(0, schedule.size).sum(hour => burn_in(table, schedule, hour).running.units)
    and usage.boiler.units
      == range_list(0, schedule.size).sum(hour => burn_in(table, schedule, hour).boiler.units)
}

spec fn burn_in(table: FuelTable, schedule: [Lineup], hour: Int) -> Burn {
  if 0 <= hour < min(schedule.size, table.hours.size) {
    table.hours[hour][schedule[hour]]
  } else {
    Burn { running: 0, boiler: 0 }
  }
}

pub fn Usage.total(self) -> Litres { @running + @starting + @boiler }

pub fn FuelTable.in_hour(self, hour: Int, before: Lineup, lineup: Lineup) -> Usage {
  Burn { running, boiler } = @hours[hour][lineup]
  Usage { running, starting: @starting(before, lineup), boiler }
}

// `initial` is the machines that are running when the schedule begins.
pub fn FuelTable.usage(self, initial: Lineup, schedule: [Lineup]) -> Usage {
  claim is_usage_of(result, self, initial, schedule)

  var sum = Usage {}, before = initial
  for hour, lineup in schedule {
    // The sum so far is the fuel of the hours that are done.
    invariant sum.exact_total() == fuel_until(self, initial, schedule, hour)
    invariant before == if hour == 0 { initial } else { schedule[hour - 1] }

    usage = @in_hour(hour, before, lineup)
    sum.running += usage.running
    sum.starting += usage.starting
    sum.boiler += usage.boiler
    before = lineup
  }

  sum
}

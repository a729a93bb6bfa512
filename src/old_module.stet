// The old C module in legacy/, which old_module.c connects to this port.
import ./lineup { Lineup, machine_count, per_machine }
import ./station { Generator, Rating, Station }
import ./units { Fuel, Kw, Litres, Power }

pub data DataSheet { rating: Rating, fuel: [Fuel; 5], heat: [Power; 5] }
pub data Plant { machines: [DataSheet; machine_count], reserve: Power }

pub data Output { fuel: Litres, heat: Kw } where fuel >= 0 and heat >= 0

pub port OldModule {
  // Returns what the running machines burn in an hour at this load, and the heat that they give.
  run_hour(plant: Plant, running: Lineup, load: Power) readonly -> Output

  // Returns the machines that the thresholds choose, given those that ran in the hour before.
  next_lineup(plant: Plant, running: Lineup, locked_out: Lineup, load: Power) readonly -> Lineup
}

fn DataSheet.of(generator: Generator) -> DataSheet {
  DataSheet {
    rating: generator.rating_kw,
    fuel: generator.litres_per_hour,
    heat: generator.heat_kw,
  }
}

pub spec fn is_plant_of(plant: Plant, station: Station) -> Bool {
  plant.reserve == station.reserve_kw and every machine in 0..machine_count {
    plant.machines[machine].rating == station.generators[machine].rating_kw
      and plant.machines[machine].fuel == station.generators[machine].litres_per_hour
      and plant.machines[machine].heat == station.generators[machine].heat_kw
  }
}

pub fn Plant.of(station: Station) -> Plant {
  claim is_plant_of(result, station)

  machines = per_machine(machine => DataSheet.of(station.generators[machine]))
  Plant { machines, reserve: station.reserve_kw }
}

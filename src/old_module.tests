// These tests call the real C code, in its sandbox.
import ./helpers { plain_station }
import ./lineup { has }

fn plain_plant() -> Plant { Plant.of(plain_station()) }

test "a curve is read at its points and between them" {
  var plant = plain_plant()
  plant.machines[1].fuel = [4, 9, 15, 22, 30]
  (load, fuel): (Power, Litres) = each((0, 4), (25, 9), (60, 17.8), (99.9, 29.97), (100, 30))
  expect OldModule.run_hour(plant, 2, load).fuel == fuel
}

test "running machines share the load, and stopped ones burn nothing" {
  expect OldModule.run_hour(plain_plant(), 3, 80) == Output { fuel: 20, heat: 80 }
  expect OldModule.run_hour(plain_plant(), 0, 80) == Output { fuel: 0, heat: 0 }
}

test "load above the rating is shed" {
  expect OldModule.run_hour(plain_plant(), 1, 500) == Output { fuel: 14, heat: 60 }
}

test "the largest values don't overflow" {
  sheet = DataSheet { rating: 100_000, fuel: [100_000; 5], heat: [100_000; 5] }
  plant = Plant { machines: [sheet; 3], reserve: 100_000 }
  expect OldModule.run_hour(plant, 7, 99_999.9) == Output { fuel: 300_000, heat: 300_000 }
  expect OldModule.next_lineup(plant, 0, 0, 100_000) == 3
}

test "it steps up as soon as the load and reserve pass the rating" {
  expect OldModule.next_lineup(plain_plant(), 1, 0, 50) == 1
  expect OldModule.next_lineup(plain_plant(), 1, 0, 50.1) == 2
}

test "it steps down only at 90% of the smaller rating" {
  expect OldModule.next_lineup(plain_plant(), 2, 0, 44.1) == 2
  expect OldModule.next_lineup(plain_plant(), 2, 0, 44) == 1
}

test "it runs all that it has if the load is too much" {
  expect OldModule.next_lineup(plain_plant(), 1, 4, 300) == 3
}

test "it never picks a machine that's locked out" (
  plant: Plant,
  running: Lineup,
  locked_out: Lineup,
  load: Power,
) {
  next = OldModule.next_lineup(plant, running, locked_out, load)
  for machine in 0..machine_count { expect not (has(next, machine) and has(locked_out, machine)) }
}

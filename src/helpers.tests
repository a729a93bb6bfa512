// Stations and forecasts that several modules' tests share.
import time
import ./forecast { Demand, Forecast }
import ./station { Generator, Maintenance, Rating, Station }
import ./units { ClockHour, Kw, Litres, Power }

pub inline fn curve<T>(at: fn(Int) -> T) -> [T; 5] { [at(0), at(1), at(2), at(3), at(4)] }

// It burns 2 litres an hour and 0.2 for each kWh, and gives as much heat as power.
fn plain_generator(name: Str, rating_kw: Rating) -> Generator {
  Generator {
    name,
    rating_kw,
    litres_per_hour: curve(point => Litres.units(200 + rating_kw.units * point / 2)),
    heat_kw: curve(point => Kw.units(rating_kw.units * point / 4)),
    start_litres: 5,
    min_run_hours: 1,
    running_for_hours: none,
  }
}

// Its numbers are round, so that a test's answer can be worked out by hand. As lineups, A is 1,
// B is 2 and C is 4.
pub fn plain_station() -> Station {
  Station {
    reserve_kw: 10,
    boiler_litres_per_kwh: 0.1,
    generators: [plain_generator("A", 60), plain_generator("B", 100), plain_generator("C", 200)],
  }
}

// Hour 0 is 2027-06-21 00:00.
pub fn clock(hour: Int) -> ClockHour {
  midwinter = time.Date { year: 2027, month: 6, day: 21 }
  date = midwinter.plus_days(hour.floor_div(24)) else panic("a test's hours are near midwinter")
  ClockHour { date, hour: hour.floor_mod(24) }
}

pub fn maintenance(from: Int, until: Int) -> Maintenance {
  Maintenance { from: clock(from), until: clock(until) }
}

pub fn forecast_of(loads: [Power], heat_kw: Power = 0) -> Forecast {
  List.filled_by(loads.size, hour => Demand { time: clock(hour), load_kw: loads[hour], heat_kw })
}

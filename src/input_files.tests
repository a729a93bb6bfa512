// The text of station files and forecasts, for the tests that run the command.

pub const example_station: [u8] = embed "../example/station.json"
pub const example_forecast: [u8] = embed "../example/forecast.csv"
pub const trip_station: [u8] = embed "../example/trip_station.json"
pub const trip_forecast: [u8] = embed "../example/trip_forecast.csv"
pub const header = "time,load_kw,heat_kw\n"
pub const essential_header = "time,load_kw,heat_kw,essential_kw\n"

// The example's three machines, stopped and with no maintenance. Each of the first three arguments
// is the further fields of one.
pub fn station_with(
  adelie: Str = "",
  gentoo: Str = "",
  emperor: Str = "",
  essential_kw: Int? = none,
) -> Text {
  essential = if essential_kw is some(kw) { " \"essential_kw\": {kw}," } else { "" }
  """
    \{"reserve_kw": 10, "boiler_litres_per_kwh": 0.115,{essential} "generators": [
      \{"name": "Adelie", "rating_kw": 60, "litres_per_hour": [2.4, 5.7, 9.4, 13.3, 17.6],
       "heat_kw": [8, 20, 33, 47, 62], "start_litres": 1.5, "min_run_hours": 3{adelie}},
      \{"name": "Gentoo", "rating_kw": 100, "litres_per_hour": [3.9, 9.1, 15.0, 21.2, 28.1],
       "heat_kw": [13, 32, 53, 75, 99], "start_litres": 3, "min_run_hours": 4{gentoo}},
      \{"name": "Emperor", "rating_kw": 160, "litres_per_hour": [6.5, 14.6, 23.6, 33.2, 43.9],
       "heat_kw": [19, 47, 78, 111, 147], "start_litres": 6, "min_run_hours": 6{emperor}}]}
    """
}

pub fn running_for(hours: Int) -> Text { ", \"running_for_hours\": {hours}" }

pub fn trip_kw(kw: Int) -> Text { ", \"trip_kw\": {kw}" }

pub fn job(from: Str, until: Str) -> Text {
  ", \"maintenance\": [\{\"from\": \"2027-06-22 {from}\", \"until\": \"2027-06-22 {until}\"}]"
}

// It begins on 2027-06-22. With `essential`, which is each hour's cell, it has that column too.
pub fn forecast_from(first_hour: Int, loads: [Int], heat: Int = 60, essential: [Str] = []) -> Text {
  var text = "{if essential.is_empty() { header } else { essential_header }}"
  for row, load in loads {
    text.add("2027-06-22 {(first_hour + row).zero_pad(2)}:00,{load},{heat}")
    text.add(if essential.is_empty() { "\n" } else { ",{essential[row]}\n" })
  }

  text
}

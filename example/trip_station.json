{
  "reserve_kw": 10,
  "essential_kw": 35,
  "boiler_litres_per_kwh": 0.115,
  "generators": [
    {
      "name": "Adelie",
      "rating_kw": 60,
      "trip_kw": 66,
      "litres_per_hour": [2.4, 5.7, 9.4, 13.3, 17.6],
      "heat_kw": [8, 20, 33, 47, 62],
      "start_litres": 1.5,
      "min_run_hours": 3
    },
    {
      "name": "Gentoo",
      "rating_kw": 100,
      "litres_per_hour": [3.9, 9.1, 15.0, 21.2, 28.1],
      "heat_kw": [13, 32, 53, 75, 99],
      "start_litres": 3,
      "min_run_hours": 4,
      "running_for_hours": 2,
      "maintenance": [{ "from": "2027-06-22 09:00", "until": "2027-06-22 15:00" }]
    },
    {
      "name": "Emperor",
      "rating_kw": 160,
      "litres_per_hour": [6.5, 14.6, 23.6, 33.2, 43.9],
      "heat_kw": [19, 47, 78, 111, 147],
      "start_litres": 6,
      "min_run_hours": 6
    }
  ]
}

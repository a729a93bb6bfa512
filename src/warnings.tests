import server/scenarios { CommandResult }
import ./helpers { forecast_of, maintenance, plain_station }
import ./input_files { forecast_from, job, running_for, station_with, trip_forecast, trip_station }
import ./main { expect_result }

test "warnings are in the station file's order, past jobs first, with names as in the report" {
  var station = plain_station()
  station.generators[0].name = "A\n\u{1b}"
  station.generators[0].min_run_hours = Int.max_value()
  station.generators[0].maintenance = [
    maintenance(9000, 9001),
    maintenance(-1, 0),
    maintenance(48, 50),
  ]
  station.generators[2].min_run_hours = 2
  station.generators[2].maintenance = [
    maintenance(-3, -2),
    maintenance(-9, 1),
    maintenance(-9, -8),
    maintenance(2, 3),
    maintenance(-3, -2),
  ]

  a = "A\u{fffd}\u{fffd}"
  expect printed(station, forecast_of([40]), report => report.warnings()) == """
    Warning: {a}'s maintenance from 2027-06-20 23:00 until 2027-06-21 00:00 is already over.
    Warning: C's maintenance from 2027-06-20 21:00 until 2027-06-20 22:00 is already over.
    Warning: C's maintenance from 2027-06-20 15:00 until 2027-06-20 16:00 is already over.
    Warning: C's maintenance from 2027-06-20 21:00 until 2027-06-20 22:00 is already over.
    Warning: {a} is left stopped, and can't start before its maintenance at 2027-06-23 00:00. Plan past that hour.
    Warning: C is left stopped, and can't start before its maintenance at 2027-06-21 02:00. Plan past that hour.

    """
}

// The rest of this file runs the command on the owner's cases.

test "a machine that's stopped too near its maintenance to start again gets a warning"
    with scenarios {
  station =
    station_with(gentoo: job("09:00", "12:00"), emperor: running_for(20) + job("12:00", "15:00"))
  stdout = """
    Switching for 5 hours from 2027-06-22 03:00
    Already running: Emperor

    2027-06-22 03:00  START Gentoo
    2027-06-22 03:00  STOP Emperor

    """
  stderr = "Warning: Emperor is left stopped, and can't start before its maintenance at "
    + "2027-06-22 12:00. Plan past that hour.\n"
  expect_result(:sheet, station, forecast_from(3, [80; 5]), CommandResult {
    exit_code: 0,
    stdout,
    stderr,
  })
}

test "with the sheet, a warning comes after both lists" with scenarios {
  past_job = job("09:00", "12:00").replace("06-22", "06-01")
  station = station_with(past_job, running_for(20), job("06:00", "18:00"), essential_kw: 70)
  forecast = forecast_from(8, [140, 165, 120])
  stdout = """
    Switching for 3 hours from 2027-06-22 08:00
    Already running: Gentoo

    2027-06-22 08:00  START Adelie

    """
  stderr = """

    SHORTFALL in 1 hour, even with every machine running that may:
    2027-06-22 09:00  15.0 kW short, 5.0 kW of it load that must be shed

    AT RISK in 3 hours, even with every machine running that may:
    2027-06-22 08:00 for 3 hours  10.0 kW lost if Gentoo trips
    Warning: Adelie's maintenance from 2027-06-01 09:00 until 2027-06-01 12:00 is already over.

    """
  expect_result(:sheet, station, forecast, CommandResult { exit_code: 1, stdout, stderr })
}

test "a job with last year's date gets a warning" with scenarios {
  station = trip_station.utf8_lossy().replace("2027", "2026")
  stdout = """
    Hour              Load kW  Adelie  Gentoo  Emperor  Short kW  Essential kW  At risk kW  Engines L  Boiler L  Old module
    2027-06-22 07:00     85.0  -       run     -               -             -           -      23.96      0.00  Gentoo
    2027-06-22 08:00     82.0  -       run     START           -          35.0           -      33.59      0.00  Gentoo
    2027-06-22 09:00     81.0  -       run     run             -          80.0           -      27.37      0.00  Gentoo
    2027-06-22 10:00     86.0  -       run     run             -          80.0           -      28.52      0.00  Gentoo
    2027-06-22 11:00     98.0  -       run     run             -          35.0           -      31.27      0.00  Adelie+Gentoo
    2027-06-22 12:00    106.0  -       STOP    run             -             -           -      29.84      0.00  Adelie+Gentoo

    Fuel in litres  Running  Starting  Boiler   Total
    This schedule    168.55      6.00    0.00  174.55
    Old module       154.11      1.50    0.00  155.61

    This schedule burns 18.94 L more. The old one isn't valid: at 2027-06-22 08:00 it leaves more essential load at risk than it has to.

    The load and the reserve are covered in every hour.

    Trip cover costs 18.94 L.
    The essential load survives a trip in every hour.

    """
  stderr =
    "Warning: Gentoo's maintenance from 2026-06-22 09:00 until 2026-06-22 15:00 is already over.\n"
  expect_result(:report, station, trip_forecast, CommandResult { exit_code: 0, stdout, stderr })
}

test "a job that ends as the forecast begins is over, and a minimum time that just fits is fine"
    with scenarios {
  emperor = """
    , "maintenance": [\{"from": "2027-06-22 13:00", "until": "2027-06-22 15:00"},
      \{"from": "2027-06-22 01:00", "until": "2027-06-22 03:00"}]
    """
  station = station_with(job("11:00", "12:00"), running_for(2), emperor)
  stdout = """
    Hour              Load kW  Adelie  Gentoo  Emperor  Short kW  Engines L  Boiler L  Old module
    2027-06-22 03:00     80.0  -       run     -               -      22.58      0.00  Gentoo
    2027-06-22 04:00     80.0  -       run     -               -      22.58      0.00  Gentoo
    2027-06-22 05:00     80.0  -       run     -               -      22.58      0.00  Gentoo
    2027-06-22 06:00     80.0  -       run     -               -      22.58      0.00  Gentoo
    2027-06-22 07:00     80.0  -       run     -               -      22.58      0.00  Gentoo

    Fuel in litres  Running  Starting  Boiler   Total
    This schedule    112.90      0.00    0.00  112.90
    Old module       112.90      0.00    0.00  112.90

    The old schedule is kept: it's valid, and the search found none that burns less.

    The load and the reserve are covered in every hour.

    """
  stderr = """
    Warning: Emperor's maintenance from 2027-06-22 01:00 until 2027-06-22 03:00 is already over.
    Warning: Emperor is left stopped, and can't start before its maintenance at 2027-06-22 13:00. Plan past that hour.

    """
  expect_result(:report, station, forecast_from(3, [80; 5]), CommandResult {
    exit_code: 0,
    stdout,
    stderr,
  })
}

// Runs the command on the owner's cases that have an essential load.
import server/scenarios { CommandResult }
import ./input_files { forecast_from, job, running_for, station_with, trip_kw }
import ./main { expect_result }

test "a second machine runs all night for the station's essential load" with scenarios {
  station = station_with(gentoo: running_for(20), essential_kw: 35)
  forecast = forecast_from(1, [46, 44, 52, 70])
  stdout = """
    Hour              Load kW  Adelie  Gentoo  Emperor  Short kW  Essential kW  At risk kW  Engines L  Boiler L  Old module
    2027-06-22 01:00     46.0  START   run     -               -          35.0           -      17.75      0.32  Gentoo
    2027-06-22 02:00     44.0  run     run     -               -          35.0           -      15.76      0.53  Adelie
    2027-06-22 03:00     52.0  run     run     -               -          35.0           -      17.68      0.00  Gentoo
    2027-06-22 04:00     70.0  run     run     -               -          35.0           -      22.01      0.00  Gentoo

    Fuel in litres  Running  Starting  Boiler  Total
    This schedule     71.70      1.50    0.85  74.05
    Old module        62.56      4.50    3.40  70.46

    This schedule burns 3.59 L more. The old one isn't valid: at 2027-06-22 01:00 it leaves more essential load at risk than it has to.

    The load and the reserve are covered in every hour.

    Trip cover costs 7.77 L.
    The essential load survives a trip in every hour.

    """
  expect_result(:report, station, forecast, CommandResult { exit_code: 0, stdout })
}

test "an hour's own figure replaces the station's, even if it's 0" with scenarios {
  station = station_with(gentoo: running_for(20), essential_kw: 20)
  forecast = forecast_from(7, [70, 72, 75, 74, 68, 58], essential: ["0", "45", "0", "0", "0", "0"])
  stdout = """
    Hour              Load kW  Adelie  Gentoo  Emperor  Short kW  Essential kW  At risk kW  Engines L  Boiler L  Old module
    2027-06-22 07:00     70.0  -       run     -               -             -           -      19.96      0.00  Gentoo
    2027-06-22 08:00     72.0  START   run     -               -          45.0           -      23.98      0.00  Gentoo
    2027-06-22 09:00     75.0  run     run     -               -             -           -      23.20      0.00  Gentoo
    2027-06-22 10:00     74.0  run     run     -               -             -           -      22.97      0.00  Gentoo
    2027-06-22 11:00     68.0  STOP    run     -               -             -           -      19.46      0.00  Gentoo
    2027-06-22 12:00     58.0  -       run     -               -             -           -      16.98      0.00  Gentoo

    Fuel in litres  Running  Starting  Boiler   Total
    This schedule    125.05      1.50    0.00  126.55
    Old module       119.01      0.00    0.00  119.01

    This schedule burns 7.54 L more. The old one isn't valid: at 2027-06-22 08:00 it leaves more essential load at risk than it has to.

    The load and the reserve are covered in every hour.

    Trip cover costs 7.54 L.
    The essential load survives a trip in every hour.

    """
  expect_result(:report, station, forecast, CommandResult { exit_code: 0, stdout })
}

test "maintenance leaves load at risk, and an empty cell keeps the station's figure"
    with scenarios {
  station = station_with(
    gentoo: running_for(20) + job("09:00", "13:00"),
    emperor: running_for(20),
    essential_kw: 80,
  )
  forecast =
    forecast_from(8, [110, 105, 100, 70, 96, 98, 55], essential: ["", "", "", "", "", "", "90"])
  stdout = """
    Hour              Load kW  Adelie  Gentoo      Emperor  Short kW  Essential kW  At risk kW  Engines L  Boiler L  Old module
    2027-06-22 08:00    110.0  -       run         run             -          80.0           -      34.01      0.00  Adelie+Gentoo
    2027-06-22 09:00    105.0  START   STOP/maint  run             -          80.0        20.0      33.34      0.00  Emperor
    2027-06-22 10:00    100.0  run     maint       run             -          80.0        20.0      30.69      0.00  Emperor
    2027-06-22 11:00     70.0  run     maint       run             -          70.0        10.0      23.76      0.00  Emperor
    2027-06-22 12:00     96.0  run     maint       run             -          80.0        20.0      29.77      0.00  Emperor
    2027-06-22 13:00     98.0  STOP    START       run             -          80.0           -      34.27      0.00  Emperor
    2027-06-22 14:00     55.0  START   run         STOP            -          55.0           -      19.90      0.00  Gentoo

    Fuel in litres  Running  Starting  Boiler   Total
    This schedule    199.74      6.00    0.00  205.74
    Old module       182.93     10.50    0.30  193.73

    This schedule burns 12.01 L more. The old one isn't valid: at 2027-06-22 08:00 it leaves more essential load at risk than it has to.

    The load and the reserve are covered in every hour.

    Trip cover costs 22.09 L.
    AT RISK in 4 hours, even with every machine running that may:
    2027-06-22 09:00 for 2 hours  20.0 kW lost if Emperor trips
    2027-06-22 11:00 for 1 hour  10.0 kW lost if Emperor trips
    2027-06-22 12:00 for 1 hour  20.0 kW lost if Emperor trips

    """
  expect_result(:report, station, forecast, CommandResult { exit_code: 4, stdout })
}

test "trip_kw may be above or below the rating, and the first of equals is the worst trip"
    with scenarios {
  station = station_with(
    adelie: trip_kw(66),
    gentoo: running_for(20),
    emperor: trip_kw(100),
    essential_kw: 64,
  )
  forecast = forecast_from(8, [80, 85, 190, 82], essential: ["", "66", "170", ""])
  stdout = """
    Hour              Load kW  Adelie  Gentoo  Emperor  Short kW  Essential kW  At risk kW  Engines L  Boiler L  Old module
    2027-06-22 08:00     80.0  START   run     -               -          64.0           -      25.90      0.00  Gentoo
    2027-06-22 09:00     85.0  run     run     -               -          66.0           -      25.67      0.00  Gentoo
    2027-06-22 10:00    190.0  run     run     START           -         170.0         4.0      61.39      0.00  Adelie+Emperor
    2027-06-22 11:00     82.0  run     STOP    run             -          64.0           -      26.54      0.00  Adelie+Gentoo

    Fuel in litres  Running  Starting  Boiler   Total
    This schedule    132.00      7.50    0.00  139.50
    Old module       124.76     10.50    0.00  135.26

    This schedule burns 4.24 L more. The old one isn't valid: at 2027-06-22 08:00 it leaves more essential load at risk than it has to.

    The load and the reserve are covered in every hour.

    Trip cover costs 9.70 L.
    AT RISK in 1 hour, even with every machine running that may:
    2027-06-22 10:00 for 1 hour  4.0 kW lost if Gentoo trips

    """
  expect_result(:report, station, forecast, CommandResult { exit_code: 4, stdout })
}

test "a shortfall and load at risk are both listed, and the exit code is 1" with scenarios {
  station = station_with(
    adelie: job("09:00", "13:00"),
    gentoo: running_for(20) + job("09:00", "13:00"),
    emperor: job("05:00", "11:00"),
    essential_kw: 35,
  )
  forecast = forecast_from(7, [70, 72, 60, 62, 64, 66, 68])
  stdout = """
    Hour              Load kW  Adelie  Gentoo      Emperor  Short kW  Essential kW  At risk kW  Engines L  Boiler L  Old module
    2027-06-22 07:00     70.0  -       run         maint           -          35.0        35.0      19.96      0.00  Gentoo
    2027-06-22 08:00     72.0  -       run         maint           -          35.0        35.0      20.46      0.00  Gentoo
    2027-06-22 09:00     60.0  maint   STOP/maint  maint        70.0          35.0        35.0       0.00      6.90  -
    2027-06-22 10:00     62.0  maint   maint       maint        72.0          35.0        35.0       0.00      6.90  -
    2027-06-22 11:00     64.0  maint   maint       START           -          35.0        35.0      26.00      0.00  Emperor
    2027-06-22 12:00     66.0  maint   maint       run             -          35.0        35.0      20.45      0.00  Emperor
    2027-06-22 13:00     68.0  START   -           run             -          35.0           -      24.80      0.00  Gentoo

    Fuel in litres  Running  Starting  Boiler   Total
    This schedule    104.17      7.50   13.80  125.47
    Old module       100.33      9.00   13.80  123.13

    This schedule burns 2.34 L more. The old one isn't valid: at 2027-06-22 13:00 it stops Emperor before its minimum time.

    SHORTFALL in 2 hours, even with every machine running that may:
    2027-06-22 09:00  70.0 kW short, 60.0 kW of it load that must be shed
    2027-06-22 10:00  72.0 kW short, 62.0 kW of it load that must be shed

    Trip cover costs 3.90 L.
    AT RISK in 6 hours, even with every machine running that may:
    2027-06-22 07:00 for 2 hours  35.0 kW lost if Gentoo trips
    2027-06-22 09:00 for 2 hours  35.0 kW lost with no machine running
    2027-06-22 11:00 for 2 hours  35.0 kW lost if Emperor trips

    """
  expect_result(:report, station, forecast, CommandResult { exit_code: 1, stdout })
}

test "trip cover may cost nothing, and the old schedule is then kept" with scenarios {
  station = station_with(adelie: running_for(20), gentoo: running_for(20), essential_kw: 50)
  forecast = forecast_from(17, [110, 115, 105])
  stdout = """
    Hour              Load kW  Adelie  Gentoo  Emperor  Short kW  Essential kW  At risk kW  Engines L  Boiler L  Old module
    2027-06-22 17:00    110.0  run     run     -               -          50.0           -      31.98      0.00  Adelie+Gentoo
    2027-06-22 18:00    115.0  run     run     -               -          50.0           -      33.24      0.00  Adelie+Gentoo
    2027-06-22 19:00    105.0  run     run     -               -          50.0           -      30.72      0.00  Adelie+Gentoo

    Fuel in litres  Running  Starting  Boiler  Total
    This schedule     95.94      0.00    0.00  95.94
    Old module        95.94      0.00    0.00  95.94

    The old schedule is kept: it's valid, and the search found none that burns less.

    The load and the reserve are covered in every hour.

    Trip cover costs 0.00 L.
    The essential load survives a trip in every hour.

    """
  expect_result(:report, station, forecast, CommandResult { exit_code: 0, stdout })
}

test "if every hour's figure is 0, the report says nothing of trips" with scenarios {
  station = station_with(adelie: trip_kw(66), gentoo: running_for(20), essential_kw: 35)
  forecast = forecast_from(7, [70, 62], essential: ["0", "0"])
  stdout = """
    Hour              Load kW  Adelie  Gentoo  Emperor  Short kW  Engines L  Boiler L  Old module
    2027-06-22 07:00     70.0  -       run     -               -      19.96      0.00  Gentoo
    2027-06-22 08:00     62.0  -       run     -               -      17.98      0.00  Gentoo

    Fuel in litres  Running  Starting  Boiler  Total
    This schedule     37.94      0.00    0.00  37.94
    Old module        37.94      0.00    0.00  37.94

    The old schedule is kept: it's valid, and the search found none that burns less.

    The load and the reserve are covered in every hour.

    """
  expect_result(:report, station, forecast, CommandResult { exit_code: 0, stdout })
}

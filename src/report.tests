import server/scenarios { CommandResult }
import ./helpers { forecast_of, maintenance, plain_station }
import ./input_files { forecast_from, job, running_for, station_with }
import ./main { expect_result }
import ./old_module { Plant }
import ./thresholds { old_schedule }
import ./units { Power }

fn printed(station: Station, forecast: Forecast, print: fn(Report) -> Text) -> Text {
  rules = Rules.of(station, forecast)
  table = FuelTable.of(station, forecast)
  plan = Plan.of(rules, table, old_schedule(Plant.of(station), rules, forecast))
  print(Report { station, forecast, rules, table, plan })
}

fn report_on(station: Station, loads: [Power], heat_kw: Power = 0) -> Text {
  printed(station, forecast_of(loads, heat_kw), report => report.text())
}

test "the whole report, with a shortfall of reserve and one of load" {
  var station = plain_station()
  station.generators[2].maintenance = [maintenance(0, 9)]
  expect report_on(station, [40, 160, 175, 80], heat_kw: 50) == """
    Hour              Load kW  A      B      C      Short kW  Engines L  Boiler L  Old module
    2027-06-21 00:00     40.0  START  -      maint         -      15.00      1.00  A
    2027-06-21 01:00    160.0  run    START  maint      10.0      41.00      0.00  A+B
    2027-06-21 02:00    175.0  run    run    maint      25.0      36.00      0.00  A+B
    2027-06-21 03:00     80.0  STOP   run    maint         -      18.00      0.00  B

    Fuel in litres  Running  Starting  Boiler   Total
    This schedule    100.00     10.00    1.00  111.00
    Old module       100.00     10.00    1.00  111.00

    The old schedule is kept: it's valid, and the search found none that burns less.

    SHORTFALL in 2 hours, even with every machine running that may:
    2027-06-21 01:00  10.0 kW short, all of it reserve
    2027-06-21 02:00  25.0 kW short, 15.0 kW of it load that must be shed

    """
}

test "the saving over a valid old schedule is given" {
  expect report_on(plain_station(), [80, 40, 80]).ends_with("""
    This schedule     46.00      5.00    0.00  51.00
    Old module        46.00     15.00    0.00  61.00

    This schedule burns 10.00 L less. The old one is valid too.

    The load and the reserve are covered in every hour.

    """)
}

test "an old schedule that burns less by breaking a rule is explained" {
  var station = plain_station()
  station.generators[2].min_run_hours = 3
  station.generators[2].running_for_hours = 0
  station.generators[2].litres_per_hour = [20, 30, 40, 50, 60]
  expect report_on(station, [40, 40]).contains(
    "burns 31.00 L more. The old one isn't valid: "
      + "at 2027-06-21 00:00 it stops C before its minimum time.\n"
  )
}

test "a name can't send a control code to the terminal" {
  var station = plain_station()
  station.generators[0].name = "A\u{1b}[2J"
  expect not report_on(station, [40]).has(0x1b)
}

test "each way that the old schedule can be invalid is put in words" {
  var station = plain_station()
  station.generators[1].min_run_hours = 2
  station.generators[1].maintenance = [maintenance(2, 3)]
  forecast = forecast_of([40; 3])
  rules = Rules.of(station, forecast)
  table = FuelTable.of(station, forecast)
  (old_lineups, reason): ([Lineup; 3], Str) = each(
    ([2, 2, 2], "02:00 it runs B during its maintenance"),
    ([1, 2, 1], "01:00 it starts B too near its maintenance"),
    ([2, 1, 2], "01:00 it stops B before its minimum time"),
    ([0, 2, 2], "00:00 it falls further short than it has to"),
  )
  plan = Plan.of(rules, table, old_lineups)
  expect Report { station, forecast, rules, table, plan }.text()
    .contains("The old one isn't valid: at 2027-06-21 {reason}.\n")
}

test "the essential load and what's at risk have columns, if any hour has an essential load" {
  station = Station { ..plain_station(), essential_kw: 170 }
  expect report_on(station, [0, 40, 180]).starts_with("""
    Hour              Load kW  A      B      C      Short kW  Essential kW  At risk kW  Engines L  Boiler L  Old module
    2027-06-21 00:00      0.0  START  -      -             -             -           -       7.00      0.00  A
    2027-06-21 01:00     40.0  run    START  -             -          40.0           -      17.00      0.00  A
    2027-06-21 02:00    180.0  run    run    START         -         170.0        10.0      47.00      0.00  C

    """)
  expect report_on(station, [0, 0]) == report_on(plain_station(), [0, 0])
}

test "an old schedule that leaves essential load at risk is explained" {
  expect report_on(Station { ..plain_station(), essential_kw: 30 }, [0, 40]).contains(
    "The old one isn't valid: "
      + "at 2027-06-21 01:00 it leaves more essential load at risk than it has to.\n"
  )
}

test "trip cover costs the fuel that the schedule would save without it" {
  // B has to start, and to idle beside A, for 5 litres and 2 more in each hour.
  (load, cost): (Power, Str) = each((40, "9.00"), (400, "0.00"))
  expect report_on(Station { ..plain_station(), essential_kw: 30 }, [load, load])
    .contains("\n\nTrip cover costs {cost} L.\n")
}

test "hours at risk share a line only if they're consecutive and alike" {
  var station = Station { ..plain_station(), essential_kw: 170 }
  station.generators[1].maintenance = [maintenance(5, 8)]
  station.generators[2].maintenance = [maintenance(6, 8)]
  station.generators[0].maintenance = [maintenance(7, 8)]
  expect report_on(station, [180, 190, 40, 180, 165, 65, 5, 5]).ends_with("""
    AT RISK in 7 hours, even with every machine running that may:
    2027-06-21 00:00 for 2 hours  10.0 kW lost if C trips
    2027-06-21 03:00 for 1 hour  10.0 kW lost if C trips
    2027-06-21 04:00 for 2 hours  5.0 kW lost if C trips
    2027-06-21 06:00 for 1 hour  5.0 kW lost if A trips
    2027-06-21 07:00 for 1 hour  5.0 kW lost with no machine running

    """)
}

// The rest of this file runs the command on the owner's cases. trip_cover.tests has those with an
// essential load.

test "a one-hour job shows, though the machine ran up to it" with scenarios {
  station = station_with(gentoo: running_for(20) + job("09:00", "10:00"))
  forecast = forecast_from(7, [70, 62, 45, 64, 70, 72, 75])
  stdout = """
    Hour              Load kW  Adelie  Gentoo      Emperor  Short kW  Engines L  Boiler L  Old module
    2027-06-22 07:00     70.0  -       run         -               -      19.96      0.00  Gentoo
    2027-06-22 08:00     62.0  -       run         -               -      17.98      0.00  Gentoo
    2027-06-22 09:00     45.0  START   STOP/maint  -               -      14.80      1.50  Adelie
    2027-06-22 10:00     64.0  run     START       -               -      23.56      0.00  Gentoo
    2027-06-22 11:00     70.0  run     run         -               -      22.01      0.00  Gentoo
    2027-06-22 12:00     72.0  STOP    run         -               -      20.46      0.00  Gentoo
    2027-06-22 13:00     75.0  -       run         -               -      21.20      0.00  Gentoo

    Fuel in litres  Running  Starting  Boiler   Total
    This schedule    135.47      4.50    1.50  141.47
    Old module       131.33      4.50    1.50  137.33

    This schedule burns 4.14 L more. The old one isn't valid: at 2027-06-22 10:00 it stops Adelie before its minimum time.

    The load and the reserve are covered in every hour.

    """
  expect_result(:report, station, forecast, CommandResult { exit_code: 0, stdout })
}

test "a longer job shows from its first hour" with scenarios {
  station = station_with(gentoo: running_for(20) + job("09:00", "12:00"))
  forecast = forecast_from(8, [62, 75, 64, 70, 72])
  stdout = """
    Hour              Load kW  Adelie  Gentoo      Emperor  Short kW  Engines L  Boiler L  Old module
    2027-06-22 08:00     62.0  -       run         -               -      17.98      0.00  Gentoo
    2027-06-22 09:00     75.0  -       STOP/maint  START           -      28.48      0.00  Emperor
    2027-06-22 10:00     64.0  -       maint       run             -      20.00      0.00  Emperor
    2027-06-22 11:00     70.0  -       maint       run             -      21.35      0.00  Emperor
    2027-06-22 12:00     72.0  -       -           run             -      21.80      0.00  Gentoo

    Fuel in litres  Running  Starting  Boiler   Total
    This schedule    103.61      6.00    0.00  109.61
    Old module       102.27      9.00    0.00  111.27

    This schedule burns 1.66 L less. The old one isn't valid: at 2027-06-22 12:00 it stops Emperor before its minimum time.

    The load and the reserve are covered in every hour.

    """
  expect_result(:report, station, forecast, CommandResult { exit_code: 0, stdout })
}

test "a job that began before the forecast stops a running machine in the first row"
    with scenarios {
  station = station_with(emperor: running_for(30) + job("06:00", "10:00"))
  forecast = forecast_from(8, [70, 62, 66])
  stdout = """
    Hour              Load kW  Adelie  Gentoo  Emperor     Short kW  Engines L  Boiler L  Old module
    2027-06-22 08:00     70.0  -       START   STOP/maint         -      22.96      0.00  Gentoo
    2027-06-22 09:00     62.0  -       run     maint              -      17.98      0.00  Gentoo
    2027-06-22 10:00     66.0  -       run     -                  -      18.97      0.00  Gentoo

    Fuel in litres  Running  Starting  Boiler  Total
    This schedule     56.91      3.00    0.00  59.91
    Old module        56.91      3.00    0.00  59.91

    The old schedule is kept: it's valid, and the search found none that burns less.

    The load and the reserve are covered in every hour.

    """
  expect_result(:report, station, forecast, CommandResult { exit_code: 0, stdout })
}

test "two machines stop for maintenance at once, and leave that hour short" with scenarios {
  station = station_with(
    adelie: running_for(5) + job("09:00", "10:00"),
    gentoo: running_for(20) + job("09:00", "11:00"),
  )
  forecast = forecast_from(8, [270, 165, 120, 100])
  stdout = """
    Hour              Load kW  Adelie      Gentoo      Emperor  Short kW  Engines L  Boiler L  Old module
    2027-06-22 08:00    270.0  run         run         START           -      81.91      0.00  Adelie+Gentoo+Emperor
    2027-06-22 09:00    165.0  STOP/maint  STOP/maint  run          15.0      43.90      0.00  Emperor
    2027-06-22 10:00    120.0  -           maint       run             -      33.20      0.00  Emperor
    2027-06-22 11:00    100.0  -           -           run             -      28.40      0.00  Emperor

    Fuel in litres  Running  Starting  Boiler   Total
    This schedule    181.41      6.00    0.00  187.41
    Old module       181.41      6.00    0.00  187.41

    The old schedule is kept: it's valid, and the search found none that burns less.

    SHORTFALL in 1 hour, even with every machine running that may:
    2027-06-22 09:00  15.0 kW short, 5.0 kW of it load that must be shed

    """
  expect_result(:report, station, forecast, CommandResult { exit_code: 1, stdout })
}

test "a stop before a job is a plain STOP, and widens no column" with scenarios {
  station =
    station_with(adelie: job("08:00", "09:00"), gentoo: running_for(20) + job("09:00", "11:00"))
  forecast = forecast_from(7, [62, 120, 125, 130])
  stdout = """
    Hour              Load kW  Adelie  Gentoo  Emperor  Short kW  Engines L  Boiler L  Old module
    2027-06-22 07:00     62.0  -       run     -               -      17.98      0.00  Gentoo
    2027-06-22 08:00    120.0  maint   STOP    START           -      39.20      0.00  Emperor
    2027-06-22 09:00    125.0  -       maint   run             -      34.54      0.00  Emperor
    2027-06-22 10:00    130.0  -       maint   run             -      35.88      0.00  Emperor

    Fuel in litres  Running  Starting  Boiler   Total
    This schedule    121.60      6.00    0.00  127.60
    Old module       121.60      6.00    0.00  127.60

    The old schedule is kept: it's valid, and the search found none that burns less.

    The load and the reserve are covered in every hour.

    """
  expect_result(:report, station, forecast, CommandResult { exit_code: 0, stdout })
}

test "a forecast with no final line break is accepted" with scenarios {
  station = station_with(gentoo: running_for(20) + job("09:00", "10:00"))
  forecast = forecast_from(7, [70, 62]).trim_suffix("\n")
  stdout = """
    Hour              Load kW  Adelie  Gentoo  Emperor  Short kW  Engines L  Boiler L  Old module
    2027-06-22 07:00     70.0  -       run     -               -      19.96      0.00  Gentoo
    2027-06-22 08:00     62.0  -       run     -               -      17.98      0.00  Gentoo

    Fuel in litres  Running  Starting  Boiler  Total
    This schedule     37.94      0.00    0.00  37.94
    Old module        37.94      0.00    0.00  37.94

    The old schedule is kept: it's valid, and the search found none that burns less.

    The load and the reserve are covered in every hour.

    """
  expect_result(:report, station, forecast, CommandResult { exit_code: 0, stdout })
}

test "a short dip is ridden out, on less fuel than a valid old schedule" with scenarios {
  station = station_with(gentoo: running_for(20))
  forecast = forecast_from(13, [85, 40, 40, 40, 85, 85], heat: 70)
  stdout = """
    Hour              Load kW  Adelie  Gentoo  Emperor  Short kW  Engines L  Boiler L  Old module
    2027-06-22 13:00     85.0  -       run     -               -      23.96      0.00  Gentoo
    2027-06-22 14:00     40.0  -       run     -               -      12.64      2.92  Adelie
    2027-06-22 15:00     40.0  -       run     -               -      12.64      2.92  Adelie
    2027-06-22 16:00     40.0  -       run     -               -      12.64      2.92  Adelie
    2027-06-22 17:00     85.0  -       run     -               -      23.96      0.00  Gentoo
    2027-06-22 18:00     85.0  -       run     -               -      23.96      0.00  Gentoo

    Fuel in litres  Running  Starting  Boiler   Total
    This schedule    109.80      0.00    8.76  118.56
    Old module       107.88      4.50    9.57  121.95

    This schedule burns 3.39 L less. The old one is valid too.

    The load and the reserve are covered in every hour.

    """
  expect_result(:report, station, forecast, CommandResult { exit_code: 0, stdout })
}

test "an old schedule that starts a machine too near its maintenance isn't kept" with scenarios {
  station = station_with(adelie: job("11:00", "13:00"), gentoo: running_for(20))
  forecast = forecast_from(7, [70, 72, 100, 104, 80])
  stdout = """
    Hour              Load kW  Adelie      Gentoo  Emperor  Short kW  Engines L  Boiler L  Old module
    2027-06-22 07:00     70.0  -           run     -               -      19.96      0.00  Gentoo
    2027-06-22 08:00     72.0  START       run     -               -      23.98      0.00  Gentoo
    2027-06-22 09:00    100.0  run         run     -               -      29.45      0.00  Adelie+Gentoo
    2027-06-22 10:00    104.0  run         run     -               -      30.46      0.00  Adelie+Gentoo
    2027-06-22 11:00     80.0  STOP/maint  run     -               -      22.58      0.00  Gentoo

    Fuel in litres  Running  Starting  Boiler   Total
    This schedule    124.93      1.50    0.00  126.43
    Old module       122.91      1.50    0.00  124.41

    This schedule burns 2.02 L more. The old one isn't valid: at 2027-06-22 09:00 it starts Adelie too near its maintenance.

    The load and the reserve are covered in every hour.

    """
  expect_result(:report, station, forecast, CommandResult { exit_code: 0, stdout })
}

test "a shortfall comes out of the reserve first, to a tenth of a kW" with scenarios {
  station = station_with(gentoo: running_for(20), emperor: job("06:00", "18:00"))
  forecast = """
    time,load_kw,heat_kw
    2027-06-22 08:00,150,60
    2027-06-22 09:00,150.1,60
    2027-06-22 10:00,160,60
    2027-06-22 11:00,160.1,60

    """

  stdout = """
    Hour              Load kW  Adelie  Gentoo  Emperor  Short kW  Engines L  Boiler L  Old module
    2027-06-22 08:00    150.0  START   run     maint           -      44.41      0.00  Adelie+Gentoo
    2027-06-22 09:00    150.1  run     run     maint         0.1      42.93      0.00  Adelie+Gentoo
    2027-06-22 10:00    160.0  run     run     maint        10.0      45.70      0.00  Adelie+Gentoo
    2027-06-22 11:00    160.1  run     run     maint        10.1      45.70      0.00  Adelie+Gentoo

    Fuel in litres  Running  Starting  Boiler   Total
    This schedule    177.24      1.50    0.00  178.74
    Old module       177.24      1.50    0.00  178.74

    The old schedule is kept: it's valid, and the search found none that burns less.

    SHORTFALL in 3 hours, even with every machine running that may:
    2027-06-22 09:00  0.1 kW short, all of it reserve
    2027-06-22 10:00  10.0 kW short, all of it reserve
    2027-06-22 11:00  10.1 kW short, 0.1 kW of it load that must be shed

    """
  expect_result(:report, station, forecast, CommandResult { exit_code: 1, stdout })
}

test "a machine that has run for 0 hours is running, and stays on into a leap day" with scenarios {
  station = station_with(emperor: running_for(0))
  forecast = """
    heat_kw,wind,load_kw,time
    30,gale,45.5,2028-02-28 21:00
    30,gale,44,2028-02-28 22:00
    30,gale,43,2028-02-28 23:00
    30,gale,42,2028-02-29 00:00
    30,gale,41,2028-02-29 01:00
    30,gale,40,2028-02-29 02:00
    30,gale,39,2028-02-29 03:00
    30,gale,38,2028-02-29 04:00

    """.replace("\n", "\r\n")
  stdout = """
    Hour              Load kW  Adelie  Gentoo  Emperor  Short kW  Engines L  Boiler L  Old module
    2028-02-28 21:00     45.5  -       -       run             -      15.84      0.00  Gentoo
    2028-02-28 22:00     44.0  -       -       run             -      15.50      0.00  Adelie
    2028-02-28 23:00     43.0  -       -       run             -      15.28      0.00  Adelie
    2028-02-29 00:00     42.0  -       -       run             -      15.05      0.00  Adelie
    2028-02-29 01:00     41.0  -       -       run             -      14.83      0.00  Adelie
    2028-02-29 02:00     40.0  -       -       run             -      14.60      0.00  Adelie
    2028-02-29 03:00     39.0  START   -       STOP            -      13.24      0.00  Adelie
    2028-02-29 04:00     38.0  run     -       -               -      11.48      0.00  Adelie

    Fuel in litres  Running  Starting  Boiler   Total
    This schedule    114.32      1.50    0.00  115.82
    Old module        99.76      4.50    0.00  104.26

    This schedule burns 11.56 L more. The old one isn't valid: at 2028-02-28 21:00 it stops Emperor before its minimum time.

    The load and the reserve are covered in every hour.

    """
  expect_result(:report, station, forecast, CommandResult { exit_code: 0, stdout })
}

import ./helpers { forecast_of, maintenance, plain_station }
import ./old_module { Plant }
import ./thresholds { old_schedule }
import ./units { Power }

fn printed(station: Station, forecast: Forecast, print: fn(Report) -> Text) -> Text {
  rules = Rules.of(station, forecast)
  table = FuelTable.of(station, forecast)
  plan = Plan.of(rules, table, old_schedule(Plant.of(station), rules, forecast))
  print(Report { station, forecast, rules, table, plan })
}

fn report_on(station: Station, loads: [Power], heat_kw: Power = 0) -> Text {
  printed(station, forecast_of(loads, heat_kw), report => report.text())
}

test "the whole report, with a shortfall of reserve and one of load" {
  var station = plain_station()
  station.generators[2].maintenance = [maintenance(0, 9)]
  expect report_on(station, [40, 160, 175, 80], heat_kw: 50) == """
    Hour              Load kW  A      B      C      Short kW  Engines L  Boiler L  Old module
    2027-06-21 00:00     40.0  START  -      maint         -      15.00      1.00  A
    2027-06-21 01:00    160.0  run    START  maint      10.0      41.00      0.00  A+B
    2027-06-21 02:00    175.0  run    run    maint      25.0      36.00      0.00  A+B
    2027-06-21 03:00     80.0  STOP   run    maint         -      18.00      0.00  B

    Fuel in litres  Running  Starting  Boiler   Total
    This schedule    100.00     10.00    1.00  111.00
    Old module       100.00     10.00    1.00  111.00

    The old schedule is kept: it's valid, and the search found none that burns less.

    SHORTFALL in 2 hours, even with every machine running that may:
    2027-06-21 01:00  10.0 kW short, all of it reserve
    2027-06-21 02:00  25.0 kW short, 15.0 kW of it load that must be shed

    """
}

test "the saving over a valid old schedule is given" {
  expect report_on(plain_station(), [80, 40, 80]).ends_with("""
    This schedule     46.00      5.00    0.00  51.00
    Old module        46.00     15.00    0.00  61.00

    This schedule burns 10.00 L less. The old one is valid too.

    The load and the reserve are covered in every hour.

    """)
}

test "an old schedule that burns less by breaking a rule is explained" {
  var station = plain_station()
  station.generators[2].min_run_hours = 3
  station.generators[2].running_for_hours = 0
  station.generators[2].litres_per_hour = [20, 30, 40, 50, 60]
  expect report_on(station, [40, 40]).contains(
    "burns 31.00 L more. The old one isn't valid: "
      + "at 2027-06-21 00:00 it stops C before its minimum time.\n"
  )
}

test "a name can't send a control code to the terminal" {
  var station = plain_station()
  station.generators[0].name = "A\u{1b}[2J"
  expect not report_on(station, [40]).has(0x1b)
}

test "each way that the old schedule can be invalid is put in words" {
  var station = plain_station()
  station.generators[1].min_run_hours = 2
  station.generators[1].maintenance = [maintenance(2, 3)]
  forecast = forecast_of([40; 3])
  rules = Rules.of(station, forecast)
  table = FuelTable.of(station, forecast)
  (old_lineups, reason): ([Lineup; 3], Str) = each(
    ([2, 2, 2], "02:00 it runs B during its maintenance"),
    ([1, 2, 1], "01:00 it starts B too near its maintenance"),
    ([2, 1, 2], "01:00 it stops B before its minimum time"),
    ([0, 2, 2], "00:00 it falls further short than it has to"),
  )
  plan = Plan.of(rules, table, old_lineups)
  expect Report { station, forecast, rules, table, plan }.text()
    .contains("The old one isn't valid: at 2027-06-21 {reason}.\n")
}

test "the essential load and what's at risk have columns, if any hour has an essential load" {
  station = Station { ..plain_station(), essential_kw: 170 }
  expect report_on(station, [0, 40, 180]).starts_with("""
    Hour              Load kW  A      B      C      Short kW  Essential kW  At risk kW  Engines L  Boiler L  Old module
    2027-06-21 00:00      0.0  START  -      -             -             -           -       7.00      0.00  A
    2027-06-21 01:00     40.0  run    START  -             -          40.0           -      17.00      0.00  A
    2027-06-21 02:00    180.0  run    run    START         -         170.0        10.0      47.00      0.00  C

    """)
  expect report_on(station, [0, 0]) == report_on(plain_station(), [0, 0])
}

test "an old schedule that leaves essential load at risk is explained" {
  expect report_on(Station { ..plain_station(), essential_kw: 30 }, [0, 40]).contains(
    "The old one isn't valid: "
      + "at 2027-06-21 01:00 it leaves more essential load at risk than it has to.\n"
  )
}

test "trip cover costs the fuel that the schedule would save without it" {
  // B has to start, and to idle beside A, for 5 litres and 2 more in each hour.
  (load, cost): (Power, Str) = each((40, "9.00"), (400, "0.00"))
  expect report_on(Station { ..plain_station(), essential_kw: 30 }, [load, load])
    .contains("\n\nTrip cover costs {cost} L.\n")
}

test "hours at risk share a line only if they're consecutive and alike" {
  var station = Station { ..plain_station(), essential_kw: 170 }
  station.generators[1].maintenance = [maintenance(5, 8)]
  station.generators[2].maintenance = [maintenance(6, 8)]
  station.generators[0].maintenance = [maintenance(7, 8)]
  expect report_on(station, [180, 190, 40, 180, 165, 65, 5, 5]).ends_with("""
    AT RISK in 7 hours, even with every machine running that may:
    2027-06-21 00:00 for 2 hours  10.0 kW lost if C trips
    2027-06-21 03:00 for 1 hour  10.0 kW lost if C trips
    2027-06-21 04:00 for 2 hours  5.0 kW lost if C trips
    2027-06-21 06:00 for 1 hour  5.0 kW lost if A trips
    2027-06-21 07:00 for 1 hour  5.0 kW lost with no machine running

    """)
}

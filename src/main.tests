// Runs the real main on a simulated machine. The tests here are of the command line, the exit codes
// and refused input. Those of one subject, such as the sheet, are in that subject's file.
import server/scenarios { CommandResult, run_command, start_command, write_file }
import ./input_files {
  essential_header, example_forecast, example_station, forecast_from, header, job, running_for,
  station_with, trip_kw,
}

pub fn with_files(station_file: [u8], forecast_file: [u8], scene: fn()) {
  files: [(Str, [u8]); 2] = [("station.json", station_file), ("forecast.csv", forecast_file)]
  scenarios.run(main, autostart: false, files: files, scene)
}

pub fn with_example(scene: fn()) { with_files(example_station, example_forecast, scene) }

pub fn run_report() -> CommandResult { run_command("station.json forecast.csv") }

pub fn run_sheet() -> CommandResult { run_command("--switches station.json forecast.csv") }

pub fn refused(message: Str) -> CommandResult {
  CommandResult { exit_code: 2, stderr: "generators: {message}\n" }
}

// Gentoo can keep its minimum time or its maintenance, but not both.
pub fn refused_for_conflict() -> CommandResult {
  refused(
    "station.json: Gentoo is running, and its maintenance begins before its minimum time is up"
      + ". Move the maintenance, or raise its running_for_hours to cut only this run short"
  )
}

pub type Printout = report | sheet

// The sheet is asked for twice, since `--switches` may come before or after the files.
pub fn expect_result(printout: Printout, station: [u8], forecast: [u8], expected: CommandResult) {
  with_files(station, forecast, () => match printout {
    :report => expect run_report() == expected
    :sheet => {
      expect run_sheet() == expected
      expect run_command("station.json forecast.csv --switches") == expected
    }
  })
}

test "the example is covered, on less fuel than the old module burns" with scenarios {
  with_example(() => {
    result = run_report()
    expect result.exit_code == 0 and result.stderr == ""
    expect result.stdout.lines().count(line => line.starts_with("2027-")) == 72
    expect result.stdout.contains("This schedule burns 18.97 L less.")
  })
}

test "a shortfall is reported, and the exit code is 1" with scenarios {
  with_example(() => {
    write_file("forecast.csv", "{header}2027-06-21 18:00,310.1,0\n")
    result = run_report()
    expect result.exit_code == 1
    expect result.stdout.ends_with("2027-06-21 18:00  0.1 kW short, all of it reserve\n")
  })
}

test "load at risk gives the exit code 4, unless an hour is short" with scenarios {
  (load, exit_code): (Str, u8) = each(("310", 4), ("310.1", 1))
  with_example(() => {
    write_file("forecast.csv", "{essential_header}2027-06-21 18:00,{load},0,160.1\n")
    result = run_report()
    expect result.exit_code == exit_code
    expect result.stdout.ends_with("2027-06-21 18:00 for 1 hour  0.1 kW lost if Emperor trips\n")
  })
}

test "a reader that goes away is reported, and the exit code is 3" with scenarios {
  option = each("", " --switches")
  with_example(() => {
    process = start_command("station.json forecast.csv{option}")
    process.close_output()
    expect process.wait_for_exit(1m) == 3
  })
}

test "bad input is refused, with the name of its file" with scenarios {
  with_example(() => {
    expect run_command("station.json x") == refused(`"x": no such file or folder`)

    write_file("forecast.csv", header)
    expect run_report() == refused("forecast.csv: the forecast has no hours")

    write_file("forecast.csv", "{header}2027-06-22 08:00,50,0\n")
    expect run_report() == refused_for_conflict()

    write_file("station.json", "[]")
    expect run_report() == refused("station.json: must be an object")
  })
}

test "a wrong command line prints no schedule, and the exit code is 2" with scenarios {
  with_example(() => {
    result = run_command("station.json")
    expect result.exit_code == 2 and result.stdout == ""
  })
}

test "a forecast that skips an hour is refused, with the hour" with scenarios {
  (first, next) =
    each(("2027-06-21 18:00", "2027-06-21 20:00"), ("2027-06-22 07:00", "2027-06-22 09:00"))
  expect_result(
    :report,
    station_with(gentoo: running_for(20)),
    "{header}{first},70,60\n{next},74,60\n",
    refused("forecast.csv: {next} isn't the hour after {first}"),
  )
}

test "a misspelled field in the station file is refused, and named" with scenarios {
  misspelled = job("08:00", "09:00").replace("maintenance", "maintainance")
  station = station_with(gentoo: running_for(20) + misspelled)
  with_files(station, forecast_from(7, [70, 72, 74]), () => {
    result = run_report()
    expect result.exit_code == 2 and result.stdout == "" and result.stderr.contains("maintainance")
  })
}

test "two names that differ only in case and spacing are refused" with scenarios {
  station = station_with(gentoo: running_for(20)).replace("Adelie", "gentoo ")
  with_files(station, forecast_from(7, [70, 72, 74]), () => {
    result = run_report()
    expect result.exit_code == 2 and result.stdout == ""
    expect result.stderr.contains("each generator needs a name of its own")
  })
}

test "a one-hour job shows, though the machine ran up to it" with scenarios {
  station = station_with(gentoo: running_for(20) + job("09:00", "10:00"))
  forecast = forecast_from(7, [70, 62, 45, 64, 70, 72, 75])
  stdout = """
    Hour              Load kW  Adelie  Gentoo      Emperor  Short kW  Engines L  Boiler L  Old module
    2027-06-22 07:00     70.0  -       run         -               -      19.96      0.00  Gentoo
    2027-06-22 08:00     62.0  -       run         -               -      17.98      0.00  Gentoo
    2027-06-22 09:00     45.0  START   STOP/maint  -               -      14.80      1.50  Adelie
    2027-06-22 10:00     64.0  run     START       -               -      23.56      0.00  Gentoo
    2027-06-22 11:00     70.0  run     run         -               -      22.01      0.00  Gentoo
    2027-06-22 12:00     72.0  STOP    run         -               -      20.46      0.00  Gentoo
    2027-06-22 13:00     75.0  -       run         -               -      21.20      0.00  Gentoo

    Fuel in litres  Running  Starting  Boiler   Total
    This schedule    135.47      4.50    1.50  141.47
    Old module       131.33      4.50    1.50  137.33

    This schedule burns 4.14 L more. The old one isn't valid: at 2027-06-22 10:00 it stops Adelie before its minimum time.

    The load and the reserve are covered in every hour.

    """
  expect_result(:report, station, forecast, CommandResult { exit_code: 0, stdout })
}

test "a longer job shows from its first hour" with scenarios {
  station = station_with(gentoo: running_for(20) + job("09:00", "12:00"))
  forecast = forecast_from(8, [62, 75, 64, 70, 72])
  stdout = """
    Hour              Load kW  Adelie  Gentoo      Emperor  Short kW  Engines L  Boiler L  Old module
    2027-06-22 08:00     62.0  -       run         -               -      17.98      0.00  Gentoo
    2027-06-22 09:00     75.0  -       STOP/maint  START           -      28.48      0.00  Emperor
    2027-06-22 10:00     64.0  -       maint       run             -      20.00      0.00  Emperor
    2027-06-22 11:00     70.0  -       maint       run             -      21.35      0.00  Emperor
    2027-06-22 12:00     72.0  -       -           run             -      21.80      0.00  Gentoo

    Fuel in litres  Running  Starting  Boiler   Total
    This schedule    103.61      6.00    0.00  109.61
    Old module       102.27      9.00    0.00  111.27

    This schedule burns 1.66 L less. The old one isn't valid: at 2027-06-22 12:00 it stops Emperor before its minimum time.

    The load and the reserve are covered in every hour.

    """
  expect_result(:report, station, forecast, CommandResult { exit_code: 0, stdout })
}

test "a job that began before the forecast stops a running machine in the first row"
    with scenarios {
  station = station_with(emperor: running_for(30) + job("06:00", "10:00"))
  forecast = forecast_from(8, [70, 62, 66])
  stdout = """
    Hour              Load kW  Adelie  Gentoo  Emperor     Short kW  Engines L  Boiler L  Old module
    2027-06-22 08:00     70.0  -       START   STOP/maint         -      22.96      0.00  Gentoo
    2027-06-22 09:00     62.0  -       run     maint              -      17.98      0.00  Gentoo
    2027-06-22 10:00     66.0  -       run     -                  -      18.97      0.00  Gentoo

    Fuel in litres  Running  Starting  Boiler  Total
    This schedule     56.91      3.00    0.00  59.91
    Old module        56.91      3.00    0.00  59.91

    The old schedule is kept: it's valid, and the search found none that burns less.

    The load and the reserve are covered in every hour.

    """
  expect_result(:report, station, forecast, CommandResult { exit_code: 0, stdout })
}

test "two machines stop for maintenance at once, and leave that hour short" with scenarios {
  station = station_with(
    adelie: running_for(5) + job("09:00", "10:00"),
    gentoo: running_for(20) + job("09:00", "11:00"),
  )
  forecast = forecast_from(8, [270, 165, 120, 100])
  stdout = """
    Hour              Load kW  Adelie      Gentoo      Emperor  Short kW  Engines L  Boiler L  Old module
    2027-06-22 08:00    270.0  run         run         START           -      81.91      0.00  Adelie+Gentoo+Emperor
    2027-06-22 09:00    165.0  STOP/maint  STOP/maint  run          15.0      43.90      0.00  Emperor
    2027-06-22 10:00    120.0  -           maint       run             -      33.20      0.00  Emperor
    2027-06-22 11:00    100.0  -           -           run             -      28.40      0.00  Emperor

    Fuel in litres  Running  Starting  Boiler   Total
    This schedule    181.41      6.00    0.00  187.41
    Old module       181.41      6.00    0.00  187.41

    The old schedule is kept: it's valid, and the search found none that burns less.

    SHORTFALL in 1 hour, even with every machine running that may:
    2027-06-22 09:00  15.0 kW short, 5.0 kW of it load that must be shed

    """
  expect_result(:report, station, forecast, CommandResult { exit_code: 1, stdout })
}

test "a stop before a job is a plain STOP, and widens no column" with scenarios {
  station =
    station_with(adelie: job("08:00", "09:00"), gentoo: running_for(20) + job("09:00", "11:00"))
  forecast = forecast_from(7, [62, 120, 125, 130])
  stdout = """
    Hour              Load kW  Adelie  Gentoo  Emperor  Short kW  Engines L  Boiler L  Old module
    2027-06-22 07:00     62.0  -       run     -               -      17.98      0.00  Gentoo
    2027-06-22 08:00    120.0  maint   STOP    START           -      39.20      0.00  Emperor
    2027-06-22 09:00    125.0  -       maint   run             -      34.54      0.00  Emperor
    2027-06-22 10:00    130.0  -       maint   run             -      35.88      0.00  Emperor

    Fuel in litres  Running  Starting  Boiler   Total
    This schedule    121.60      6.00    0.00  127.60
    Old module       121.60      6.00    0.00  127.60

    The old schedule is kept: it's valid, and the search found none that burns less.

    The load and the reserve are covered in every hour.

    """
  expect_result(:report, station, forecast, CommandResult { exit_code: 0, stdout })
}

test "a forecast with no final line break is accepted" with scenarios {
  station = station_with(gentoo: running_for(20) + job("09:00", "10:00"))
  forecast = forecast_from(7, [70, 62]).trim_suffix("\n")
  stdout = """
    Hour              Load kW  Adelie  Gentoo  Emperor  Short kW  Engines L  Boiler L  Old module
    2027-06-22 07:00     70.0  -       run     -               -      19.96      0.00  Gentoo
    2027-06-22 08:00     62.0  -       run     -               -      17.98      0.00  Gentoo

    Fuel in litres  Running  Starting  Boiler  Total
    This schedule     37.94      0.00    0.00  37.94
    Old module        37.94      0.00    0.00  37.94

    The old schedule is kept: it's valid, and the search found none that burns less.

    The load and the reserve are covered in every hour.

    """
  expect_result(:report, station, forecast, CommandResult { exit_code: 0, stdout })
}

test "a short dip is ridden out, on less fuel than a valid old schedule" with scenarios {
  station = station_with(gentoo: running_for(20))
  forecast = forecast_from(13, [85, 40, 40, 40, 85, 85], heat: 70)
  stdout = """
    Hour              Load kW  Adelie  Gentoo  Emperor  Short kW  Engines L  Boiler L  Old module
    2027-06-22 13:00     85.0  -       run     -               -      23.96      0.00  Gentoo
    2027-06-22 14:00     40.0  -       run     -               -      12.64      2.92  Adelie
    2027-06-22 15:00     40.0  -       run     -               -      12.64      2.92  Adelie
    2027-06-22 16:00     40.0  -       run     -               -      12.64      2.92  Adelie
    2027-06-22 17:00     85.0  -       run     -               -      23.96      0.00  Gentoo
    2027-06-22 18:00     85.0  -       run     -               -      23.96      0.00  Gentoo

    Fuel in litres  Running  Starting  Boiler   Total
    This schedule    109.80      0.00    8.76  118.56
    Old module       107.88      4.50    9.57  121.95

    This schedule burns 3.39 L less. The old one is valid too.

    The load and the reserve are covered in every hour.

    """
  expect_result(:report, station, forecast, CommandResult { exit_code: 0, stdout })
}

test "an old schedule that starts a machine too near its maintenance isn't kept" with scenarios {
  station = station_with(adelie: job("11:00", "13:00"), gentoo: running_for(20))
  forecast = forecast_from(7, [70, 72, 100, 104, 80])
  stdout = """
    Hour              Load kW  Adelie      Gentoo  Emperor  Short kW  Engines L  Boiler L  Old module
    2027-06-22 07:00     70.0  -           run     -               -      19.96      0.00  Gentoo
    2027-06-22 08:00     72.0  START       run     -               -      23.98      0.00  Gentoo
    2027-06-22 09:00    100.0  run         run     -               -      29.45      0.00  Adelie+Gentoo
    2027-06-22 10:00    104.0  run         run     -               -      30.46      0.00  Adelie+Gentoo
    2027-06-22 11:00     80.0  STOP/maint  run     -               -      22.58      0.00  Gentoo

    Fuel in litres  Running  Starting  Boiler   Total
    This schedule    124.93      1.50    0.00  126.43
    Old module       122.91      1.50    0.00  124.41

    This schedule burns 2.02 L more. The old one isn't valid: at 2027-06-22 09:00 it starts Adelie too near its maintenance.

    The load and the reserve are covered in every hour.

    """
  expect_result(:report, station, forecast, CommandResult { exit_code: 0, stdout })
}

test "a shortfall comes out of the reserve first, to a tenth of a kW" with scenarios {
  station = station_with(gentoo: running_for(20), emperor: job("06:00", "18:00"))
  forecast = """
    time,load_kw,heat_kw
    2027-06-22 08:00,150,60
    2027-06-22 09:00,150.1,60
    2027-06-22 10:00,160,60
    2027-06-22 11:00,160.1,60

    """

  stdout = """
    Hour              Load kW  Adelie  Gentoo  Emperor  Short kW  Engines L  Boiler L  Old module
    2027-06-22 08:00    150.0  START   run     maint           -      44.41      0.00  Adelie+Gentoo
    2027-06-22 09:00    150.1  run     run     maint         0.1      42.93      0.00  Adelie+Gentoo
    2027-06-22 10:00    160.0  run     run     maint        10.0      45.70      0.00  Adelie+Gentoo
    2027-06-22 11:00    160.1  run     run     maint        10.1      45.70      0.00  Adelie+Gentoo

    Fuel in litres  Running  Starting  Boiler   Total
    This schedule    177.24      1.50    0.00  178.74
    Old module       177.24      1.50    0.00  178.74

    The old schedule is kept: it's valid, and the search found none that burns less.

    SHORTFALL in 3 hours, even with every machine running that may:
    2027-06-22 09:00  0.1 kW short, all of it reserve
    2027-06-22 10:00  10.0 kW short, all of it reserve
    2027-06-22 11:00  10.1 kW short, 0.1 kW of it load that must be shed

    """
  expect_result(:report, station, forecast, CommandResult { exit_code: 1, stdout })
}

test "a machine that has run for 0 hours is running, and stays on into a leap day" with scenarios {
  station = station_with(emperor: running_for(0))
  forecast = """
    heat_kw,wind,load_kw,time
    30,gale,45.5,2028-02-28 21:00
    30,gale,44,2028-02-28 22:00
    30,gale,43,2028-02-28 23:00
    30,gale,42,2028-02-29 00:00
    30,gale,41,2028-02-29 01:00
    30,gale,40,2028-02-29 02:00
    30,gale,39,2028-02-29 03:00
    30,gale,38,2028-02-29 04:00

    """.replace("\n", "\r\n")
  stdout = """
    Hour              Load kW  Adelie  Gentoo  Emperor  Short kW  Engines L  Boiler L  Old module
    2028-02-28 21:00     45.5  -       -       run             -      15.84      0.00  Gentoo
    2028-02-28 22:00     44.0  -       -       run             -      15.50      0.00  Adelie
    2028-02-28 23:00     43.0  -       -       run             -      15.28      0.00  Adelie
    2028-02-29 00:00     42.0  -       -       run             -      15.05      0.00  Adelie
    2028-02-29 01:00     41.0  -       -       run             -      14.83      0.00  Adelie
    2028-02-29 02:00     40.0  -       -       run             -      14.60      0.00  Adelie
    2028-02-29 03:00     39.0  START   -       STOP            -      13.24      0.00  Adelie
    2028-02-29 04:00     38.0  run     -       -               -      11.48      0.00  Adelie

    Fuel in litres  Running  Starting  Boiler   Total
    This schedule    114.32      1.50    0.00  115.82
    Old module        99.76      4.50    0.00  104.26

    This schedule burns 11.56 L more. The old one isn't valid: at 2028-02-28 21:00 it stops Emperor before its minimum time.

    The load and the reserve are covered in every hour.

    """
  expect_result(:report, station, forecast, CommandResult { exit_code: 0, stdout })
}

test "maintenance inside the minimum time is refused, even after the forecast ends" with scenarios {
  station = station_with(gentoo: running_for(0) + job("09:00", "10:00"))
  expect_result(:report, station, forecast_from(6, [70, 62]), refused_for_conflict())
}

test "a second machine runs all night for the station's essential load" with scenarios {
  station = station_with(gentoo: running_for(20), essential_kw: 35)
  forecast = forecast_from(1, [46, 44, 52, 70])
  stdout = """
    Hour              Load kW  Adelie  Gentoo  Emperor  Short kW  Essential kW  At risk kW  Engines L  Boiler L  Old module
    2027-06-22 01:00     46.0  START   run     -               -          35.0           -      17.75      0.32  Gentoo
    2027-06-22 02:00     44.0  run     run     -               -          35.0           -      15.76      0.53  Adelie
    2027-06-22 03:00     52.0  run     run     -               -          35.0           -      17.68      0.00  Gentoo
    2027-06-22 04:00     70.0  run     run     -               -          35.0           -      22.01      0.00  Gentoo

    Fuel in litres  Running  Starting  Boiler  Total
    This schedule     71.70      1.50    0.85  74.05
    Old module        62.56      4.50    3.40  70.46

    This schedule burns 3.59 L more. The old one isn't valid: at 2027-06-22 01:00 it leaves more essential load at risk than it has to.

    The load and the reserve are covered in every hour.

    Trip cover costs 7.77 L.
    The essential load survives a trip in every hour.

    """
  expect_result(:report, station, forecast, CommandResult { exit_code: 0, stdout })
}

test "an hour's own figure replaces the station's, even if it's 0" with scenarios {
  station = station_with(gentoo: running_for(20), essential_kw: 20)
  forecast = forecast_from(7, [70, 72, 75, 74, 68, 58], essential: ["0", "45", "0", "0", "0", "0"])
  stdout = """
    Hour              Load kW  Adelie  Gentoo  Emperor  Short kW  Essential kW  At risk kW  Engines L  Boiler L  Old module
    2027-06-22 07:00     70.0  -       run     -               -             -           -      19.96      0.00  Gentoo
    2027-06-22 08:00     72.0  START   run     -               -          45.0           -      23.98      0.00  Gentoo
    2027-06-22 09:00     75.0  run     run     -               -             -           -      23.20      0.00  Gentoo
    2027-06-22 10:00     74.0  run     run     -               -             -           -      22.97      0.00  Gentoo
    2027-06-22 11:00     68.0  STOP    run     -               -             -           -      19.46      0.00  Gentoo
    2027-06-22 12:00     58.0  -       run     -               -             -           -      16.98      0.00  Gentoo

    Fuel in litres  Running  Starting  Boiler   Total
    This schedule    125.05      1.50    0.00  126.55
    Old module       119.01      0.00    0.00  119.01

    This schedule burns 7.54 L more. The old one isn't valid: at 2027-06-22 08:00 it leaves more essential load at risk than it has to.

    The load and the reserve are covered in every hour.

    Trip cover costs 7.54 L.
    The essential load survives a trip in every hour.

    """
  expect_result(:report, station, forecast, CommandResult { exit_code: 0, stdout })
}

test "maintenance leaves load at risk, and an empty cell keeps the station's figure"
    with scenarios {
  station = station_with(
    gentoo: running_for(20) + job("09:00", "13:00"),
    emperor: running_for(20),
    essential_kw: 80,
  )
  forecast =
    forecast_from(8, [110, 105, 100, 70, 96, 98, 55], essential: ["", "", "", "", "", "", "90"])
  stdout = """
    Hour              Load kW  Adelie  Gentoo      Emperor  Short kW  Essential kW  At risk kW  Engines L  Boiler L  Old module
    2027-06-22 08:00    110.0  -       run         run             -          80.0           -      34.01      0.00  Adelie+Gentoo
    2027-06-22 09:00    105.0  START   STOP/maint  run             -          80.0        20.0      33.34      0.00  Emperor
    2027-06-22 10:00    100.0  run     maint       run             -          80.0        20.0      30.69      0.00  Emperor
    2027-06-22 11:00     70.0  run     maint       run             -          70.0        10.0      23.76      0.00  Emperor
    2027-06-22 12:00     96.0  run     maint       run             -          80.0        20.0      29.77      0.00  Emperor
    2027-06-22 13:00     98.0  STOP    START       run             -          80.0           -      34.27      0.00  Emperor
    2027-06-22 14:00     55.0  START   run         STOP            -          55.0           -      19.90      0.00  Gentoo

    Fuel in litres  Running  Starting  Boiler   Total
    This schedule    199.74      6.00    0.00  205.74
    Old module       182.93     10.50    0.30  193.73

    This schedule burns 12.01 L more. The old one isn't valid: at 2027-06-22 08:00 it leaves more essential load at risk than it has to.

    The load and the reserve are covered in every hour.

    Trip cover costs 22.09 L.
    AT RISK in 4 hours, even with every machine running that may:
    2027-06-22 09:00 for 2 hours  20.0 kW lost if Emperor trips
    2027-06-22 11:00 for 1 hour  10.0 kW lost if Emperor trips
    2027-06-22 12:00 for 1 hour  20.0 kW lost if Emperor trips

    """
  expect_result(:report, station, forecast, CommandResult { exit_code: 4, stdout })
}

test "trip_kw may be above or below the rating, and the first of equals is the worst trip"
    with scenarios {
  station = station_with(
    adelie: trip_kw(66),
    gentoo: running_for(20),
    emperor: trip_kw(100),
    essential_kw: 64,
  )
  forecast = forecast_from(8, [80, 85, 190, 82], essential: ["", "66", "170", ""])
  stdout = """
    Hour              Load kW  Adelie  Gentoo  Emperor  Short kW  Essential kW  At risk kW  Engines L  Boiler L  Old module
    2027-06-22 08:00     80.0  START   run     -               -          64.0           -      25.90      0.00  Gentoo
    2027-06-22 09:00     85.0  run     run     -               -          66.0           -      25.67      0.00  Gentoo
    2027-06-22 10:00    190.0  run     run     START           -         170.0         4.0      61.39      0.00  Adelie+Emperor
    2027-06-22 11:00     82.0  run     STOP    run             -          64.0           -      26.54      0.00  Adelie+Gentoo

    Fuel in litres  Running  Starting  Boiler   Total
    This schedule    132.00      7.50    0.00  139.50
    Old module       124.76     10.50    0.00  135.26

    This schedule burns 4.24 L more. The old one isn't valid: at 2027-06-22 08:00 it leaves more essential load at risk than it has to.

    The load and the reserve are covered in every hour.

    Trip cover costs 9.70 L.
    AT RISK in 1 hour, even with every machine running that may:
    2027-06-22 10:00 for 1 hour  4.0 kW lost if Gentoo trips

    """
  expect_result(:report, station, forecast, CommandResult { exit_code: 4, stdout })
}

test "a shortfall and load at risk are both listed, and the exit code is 1" with scenarios {
  station = station_with(
    adelie: job("09:00", "13:00"),
    gentoo: running_for(20) + job("09:00", "13:00"),
    emperor: job("05:00", "11:00"),
    essential_kw: 35,
  )
  forecast = forecast_from(7, [70, 72, 60, 62, 64, 66, 68])
  stdout = """
    Hour              Load kW  Adelie  Gentoo      Emperor  Short kW  Essential kW  At risk kW  Engines L  Boiler L  Old module
    2027-06-22 07:00     70.0  -       run         maint           -          35.0        35.0      19.96      0.00  Gentoo
    2027-06-22 08:00     72.0  -       run         maint           -          35.0        35.0      20.46      0.00  Gentoo
    2027-06-22 09:00     60.0  maint   STOP/maint  maint        70.0          35.0        35.0       0.00      6.90  -
    2027-06-22 10:00     62.0  maint   maint       maint        72.0          35.0        35.0       0.00      6.90  -
    2027-06-22 11:00     64.0  maint   maint       START           -          35.0        35.0      26.00      0.00  Emperor
    2027-06-22 12:00     66.0  maint   maint       run             -          35.0        35.0      20.45      0.00  Emperor
    2027-06-22 13:00     68.0  START   -           run             -          35.0           -      24.80      0.00  Gentoo

    Fuel in litres  Running  Starting  Boiler   Total
    This schedule    104.17      7.50   13.80  125.47
    Old module       100.33      9.00   13.80  123.13

    This schedule burns 2.34 L more. The old one isn't valid: at 2027-06-22 13:00 it stops Emperor before its minimum time.

    SHORTFALL in 2 hours, even with every machine running that may:
    2027-06-22 09:00  70.0 kW short, 60.0 kW of it load that must be shed
    2027-06-22 10:00  72.0 kW short, 62.0 kW of it load that must be shed

    Trip cover costs 3.90 L.
    AT RISK in 6 hours, even with every machine running that may:
    2027-06-22 07:00 for 2 hours  35.0 kW lost if Gentoo trips
    2027-06-22 09:00 for 2 hours  35.0 kW lost with no machine running
    2027-06-22 11:00 for 2 hours  35.0 kW lost if Emperor trips

    """
  expect_result(:report, station, forecast, CommandResult { exit_code: 1, stdout })
}

test "trip cover may cost nothing, and the old schedule is then kept" with scenarios {
  station = station_with(adelie: running_for(20), gentoo: running_for(20), essential_kw: 50)
  forecast = forecast_from(17, [110, 115, 105])
  stdout = """
    Hour              Load kW  Adelie  Gentoo  Emperor  Short kW  Essential kW  At risk kW  Engines L  Boiler L  Old module
    2027-06-22 17:00    110.0  run     run     -               -          50.0           -      31.98      0.00  Adelie+Gentoo
    2027-06-22 18:00    115.0  run     run     -               -          50.0           -      33.24      0.00  Adelie+Gentoo
    2027-06-22 19:00    105.0  run     run     -               -          50.0           -      30.72      0.00  Adelie+Gentoo

    Fuel in litres  Running  Starting  Boiler  Total
    This schedule     95.94      0.00    0.00  95.94
    Old module        95.94      0.00    0.00  95.94

    The old schedule is kept: it's valid, and the search found none that burns less.

    The load and the reserve are covered in every hour.

    Trip cover costs 0.00 L.
    The essential load survives a trip in every hour.

    """
  expect_result(:report, station, forecast, CommandResult { exit_code: 0, stdout })
}

test "if every hour's figure is 0, the report says nothing of trips" with scenarios {
  station = station_with(adelie: trip_kw(66), gentoo: running_for(20), essential_kw: 35)
  forecast = forecast_from(7, [70, 62], essential: ["0", "0"])
  stdout = """
    Hour              Load kW  Adelie  Gentoo  Emperor  Short kW  Engines L  Boiler L  Old module
    2027-06-22 07:00     70.0  -       run     -               -      19.96      0.00  Gentoo
    2027-06-22 08:00     62.0  -       run     -               -      17.98      0.00  Gentoo

    Fuel in litres  Running  Starting  Boiler  Total
    This schedule     37.94      0.00    0.00  37.94
    Old module        37.94      0.00    0.00  37.94

    The old schedule is kept: it's valid, and the search found none that burns less.

    The load and the reserve are covered in every hour.

    """
  expect_result(:report, station, forecast, CommandResult { exit_code: 0, stdout })
}

test "a negative essential figure is refused, with its column" with scenarios {
  station = station_with(gentoo: running_for(20), essential_kw: 35)
  with_files(station, forecast_from(7, [70, 62], essential: ["", "-5"]), () => {
    result = run_report()
    expect result.exit_code == 2 and result.stdout == "" and result.stderr.contains("essential_kw")
  })
}

test "--help explains --switches" with scenarios {
  with_example(() => {
    result = run_command("--help")
    expect result.exit_code == 0
    expect result.stdout.contains("--switches") and result.stdout.contains("starts and stops")
  })
}

import server/scenarios { CommandResult }
import ./helpers { forecast_of, maintenance, plain_station }
import ./input_files { forecast_from, header, job, running_for, station_with }
import ./main { expect_result, refused_for_conflict }
import ./units { Power }

fn sheet_on(station: Station, loads: [Power]) -> Text {
  printed(station, forecast_of(loads), report => report.sheet())
}

test "the sheet has an hour's starts before its stops, each in the station file's order" {
  var station = plain_station()
  station.generators[0].running_for_hours = 1
  station.generators[1].running_for_hours = 1
  station.generators[1].start_litres = 1
  station.generators[0].maintenance = [maintenance(1, 2)]
  station.generators[2].maintenance = [maintenance(0, 1), maintenance(3, 4)]
  expect sheet_on(station, [140, 180, 180, 140]) == """
    Switching for 4 hours from 2027-06-21 00:00
    Already running: A+B

    2027-06-21 01:00  START C
    2027-06-21 01:00  STOP/maint A
    2027-06-21 01:00  STOP B
    2027-06-21 03:00  START A
    2027-06-21 03:00  START B
    2027-06-21 03:00  STOP/maint C

    """
}

test "the sheet says so if nothing is running, or nothing is switched" {
  (hour_count, length): (Size, Str) = each((1, "1 hour"), (2, "2 hours"), (1000, "1,000 hours"))
  expect sheet_on(Station { ..plain_station(), reserve_kw: 0 }, List.filled(hour_count, 0)) == """
    Switching for {length} from 2027-06-21 00:00
    Already running: -

    No starts or stops.

    """
}

test "a name on the sheet can't send a control code to the terminal" {
  var station = plain_station()
  station.generators[0].name = "A\u{1b}[2J"
  expect not sheet_on(station, [40]).has(0x1b)
}

test "a name can't add a line to the sheet" {
  var station = plain_station()
  station.generators[0].name = "A\n2027-06-21 00:00  STOP B"
  station.generators[0].running_for_hours = 1
  expect sheet_on(station, [180]).lines().size == 5
}

// The rest of this file runs the command on the owner's cases.

test "the sheet has a relief's start before the stop for maintenance" with scenarios {
  station = station_with(gentoo: running_for(17) + job("09:00", "15:00"))
  forecast = forecast_from(7, [85, 82, 81, 86, 98, 106], heat: 80)
  stdout = """
    Switching for 6 hours from 2027-06-22 07:00
    Already running: Gentoo

    2027-06-22 09:00  START Emperor
    2027-06-22 09:00  STOP/maint Gentoo

    """
  expect_result(:sheet, station, forecast, CommandResult { exit_code: 0, stdout })
}

test "the sheet goes on past midnight, and a machine may start twice" with scenarios {
  station = station_with(gentoo: running_for(2))
  forecast = """
    time,load_kw,heat_kw
    2027-06-21 21:00,110,40
    2027-06-21 22:00,89,40
    2027-06-21 23:00,73,40
    2027-06-22 00:00,63,40
    2027-06-22 01:00,45,40
    2027-06-22 02:00,40,40
    2027-06-22 03:00,38,40

    """
  stdout = """
    Switching for 7 hours from 2027-06-21 21:00
    Already running: Gentoo

    2027-06-21 21:00  START Adelie
    2027-06-22 00:00  STOP Adelie
    2027-06-22 01:00  START Adelie
    2027-06-22 01:00  STOP Gentoo

    """
  expect_result(:sheet, station, forecast, CommandResult { exit_code: 0, stdout })
}

test "a sheet for one hour has no starts or stops" with scenarios {
  station = station_with(adelie: running_for(5), gentoo: running_for(30))
  forecast = "{header}2027-06-21 18:00,120,60\n"
  stdout = """
    Switching for 1 hour from 2027-06-21 18:00
    Already running: Adelie+Gentoo

    No starts or stops.

    """
  expect_result(:sheet, station, forecast, CommandResult { exit_code: 0, stdout })
}

test "the sheet has trip cover's starts, with nothing running before" with scenarios {
  station = station_with(essential_kw: 35)
  forecast = forecast_from(1, [46, 44, 52, 70, 72], essential: ["", "", "", "0", "0"])
  stdout = """
    Switching for 5 hours from 2027-06-22 01:00
    Already running: -

    2027-06-22 01:00  START Adelie
    2027-06-22 01:00  START Gentoo
    2027-06-22 04:00  STOP Adelie

    """
  expect_result(:sheet, station, forecast, CommandResult { exit_code: 0, stdout })
}

test "the sheet has both kinds of stop in its first hour, after the start" with scenarios {
  station = station_with(adelie: running_for(9), gentoo: running_for(9) + job("06:00", "15:00"))
  forecast = forecast_from(9, [120, 125, 130], heat: 80)
  stdout = """
    Switching for 3 hours from 2027-06-22 09:00
    Already running: Adelie+Gentoo

    2027-06-22 09:00  START Emperor
    2027-06-22 09:00  STOP Adelie
    2027-06-22 09:00  STOP/maint Gentoo

    """
  expect_result(:sheet, station, forecast, CommandResult { exit_code: 0, stdout })
}

test "a station that's refused gets no sheet" with scenarios {
  expect_result(
    :sheet,
    station_with(gentoo: running_for(1) + job("09:00", "15:00")),
    forecast_from(8, [80, 80]),
    refused_for_conflict(),
  )
}

test "a shortfall and load at risk stay off the sheet, and are told on standard error"
    with scenarios {
  short = """

    SHORTFALL in 1 hour, even with every machine running that may:
    2027-06-22 09:00  15.0 kW short, 5.0 kW of it load that must be shed

    """
  at_risk = """

    AT RISK in 1 hour, even with every machine running that may:
    2027-06-22 09:00 for 1 hour  10.0 kW lost if Emperor trips

    """
  (load, essential, exit_code, stderr): (Int, Str, u8, Text) = each(
    (300, "160", 0, ""),
    (325, "", 1, short),
    (325, "160", 1, short),
    (300, "170", 4, at_risk),
    (325, "170", 1, short + at_risk),
  )
  stdout = """
    Switching for 1 hour from 2027-06-22 09:00
    Already running: Adelie+Gentoo

    2027-06-22 09:00  START Emperor

    """
  expect_result(
    :sheet,
    station_with(adelie: running_for(9), gentoo: running_for(9)),
    forecast_from(9, [load], essential: [essential]),
    CommandResult { exit_code, stdout, stderr },
  )
}

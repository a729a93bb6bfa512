import csv

const header = "time,load_kw,heat_kw\n"

test "a forecast runs on through midnight" {
  hours = parse("{header}2027-06-21 23:00,61.5,40\r\n2027-06-22 00:00, 58, 42.5\r\n")
  expect hours.map(hour => "{hour.time} {hour.load_kw} {hour.heat_kw}")
    == ["2027-06-21 23:00 61.5 40.0", "2027-06-22 00:00 58.0 42.5"]
}

expect parse(header) fails BadForecast.empty

test "a missing, repeated or earlier hour is refused" {
  next = each("20:00", "18:00", "17:00")
  expect parse(
    "{header}2027-06-21 18:00,1,1\n2027-06-21 {next},1,1\n"
  ) fails BadForecast.out_of_step(_, _)
}

test "a load that's negative, huge, too fine or not a number is refused" {
  load = each("-1", "100000.1", "1.25", "", "high")
  expect parse("{header}2027-06-21 18:00,{load},1\n") fails csv.RecordError { line: 2, .. }
}

test "an hour's essential load is its own figure or else the station's, up to its load" {
  (load, cell, expected): (Int, Str, Power) = each(
    (70, "45.5", 45.5),
    (70, "0", 0),
    (70, "", 35),
    (70, "  ", 35),
    (70, "90", 70),
    (20, "", 20),
  )
  hours = parse("time,load_kw,heat_kw, essential_kw\n2027-06-21 18:00,{load},1,{cell}\n")
  expect hours[0].essential_load(usual: 35) == expected
}

expect parse("{header}2027-06-21 18:00,70,1\n")[0].essential_load(usual: 35) == 35

test "a bad essential figure is refused, with its column" {
  figure = each("-5", "100000.1", "1.25", "high")
  _ = parse("time,load_kw,heat_kw,essential_kw\n2027-06-21 18:00,1,1,{figure}\n") catch e {
    expect "{e}".contains("essential_kw")
    return
  }

  panic("it was accepted")
}

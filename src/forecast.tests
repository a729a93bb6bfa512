import csv

const header = "time,load_kw,heat_kw\n"

test "a forecast runs on through midnight" {
  hours = parse("{header}2027-06-21 23:00,61.5,40\r\n2027-06-22 00:00, 58, 42.5\r\n")
  expect hours.map(hour => "{hour.time} {hour.load_kw} {hour.heat_kw}")
    == ["2027-06-21 23:00 61.5 40.0", "2027-06-22 00:00 58.0 42.5"]
}

expect parse(header) fails BadForecast.empty

test "a missing, repeated or earlier hour is refused" {
  next = each("20:00", "18:00", "17:00")
  expect parse(
    "{header}2027-06-21 18:00,1,1\n2027-06-21 {next},1,1\n"
  ) fails BadForecast.out_of_step(_, _)
}

test "a load that's negative, huge, too fine or not a number is refused" {
  load = each("-1", "100000.1", "1.25", "", "high")
  expect parse("{header}2027-06-21 18:00,{load},1\n") fails csv.RecordError { line: 2, .. }
}

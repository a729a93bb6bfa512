fn at(text: Str) -> ClockHour { ClockHour.read(text) else panic("that's a whole hour") }

test "an hour reads back as it's printed" (hour: ClockHour) {
  expect ClockHour.read("{hour}") == hour
}

test "only a whole hour of a real day is read" {
  text = each("2027-06-21 18:30", "2027-06-21 24:00", "2027-02-29 01:00", "2027-06-21", "18:00", "")
  expect ClockHour.read(text) is none
}

test "hours are counted across midnight, a new year and a leap day" {
  expect at("2028-01-01 01:00").hours_after(at("2027-12-31 23:00")) == 2
  expect at("2028-02-28 06:00").hours_after(at("2028-03-01 06:00")) == -48
}

// The quantities that the input files use. Their ranges are far beyond any station's, and keep the
// old C module's arithmetic inside its 64 bits.
import time

pub type Kw = Decimal(1)
pub type Litres = Decimal(2)

pub type Power = Kw where 0 <= it <= 100_000
pub type Fuel = Litres where 0 <= it <= 100_000

// The start of an hour in station time, which has no clock changes.
pub data ClockHour { date: time.Date, hour: time.Hour }

pub ClockHour is Shown {
  fn text(self) -> Text {
    // The report's claims rely on this for every time that's printed.
    claim result.size == 16 and time.Date.parse(result.bytes[..10]) == @date
    claim result.bytes[11..13].parse_digits(10) == @hour and result.ends_with(":00")

    "{@date} {@hour.zero_pad(2)}:00"
  }
}

pub ClockHour is FromText {
  misfit = "must be a whole hour, such as 2027-06-21 18:00"

  fn read(text: Str) -> ClockHour? {
    (day, clock) = text.cut(' ')
    digits = try (try clock).strip_suffix(":00")
    hour = try time.Hour.of(try digits.parse_digits(10))
    ClockHour { date: try time.Date.parse(day), hour }
  }
}

// Its place on one line of hours, which is how the claims compare times.
pub spec fn ClockHour.number(self) -> Int { time.epoch_day(@date) * 24 + @hour }

// The result is negative if `start` is the later one.
pub fn ClockHour.hours_after(self, start: ClockHour) -> Int {
  claim result == @number() - start.number()

  time.days_between(start.date, @date) * 24 + @hour - start.hour
}

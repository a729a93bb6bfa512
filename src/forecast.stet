// The forecast of electrical load and heat demand, which is a CSV file with a row for each hour.
import csv
import ./headings
import ./units { ClockHour, Power }

pub data Demand { time: ClockHour, load_kw: Power, heat_kw: Power, essential_kw: Power? = none }
Demand is csv.Csv

// What has to stay on in this hour if a machine trips. `usual` is the station's figure.
pub fn Demand.essential_load(self, usual: Power) -> Power {
  min(@essential_kw else usual, @load_kw)
}

// Maintenance is placed by counting rows from the first, so each row has to be the next hour.
pub type Forecast = List<Demand>
  where it.size > 0 and every row, demand in it { demand.time.hours_after(it[0].time) == row }

pub type BadForecast = empty | out_of_step(time: ClockHour, previous: ClockHour)

pub BadForecast is Shown {
  fn text(self) -> Text {
    match self {
      :empty => "the forecast has no hours"
      :out_of_step(time, previous) => "{time} isn't the hour after {previous}"
    }
  }
}

pub fn parse(text: Str) -> Forecast {
  hours = headings.read_rows(text)
  if hours.is_empty() { fail BadForecast.empty }

  for row in 1..hours.size {
    time = hours[row].time
    previous = hours[row - 1].time
    if time.hours_after(previous) != 1 { fail BadForecast.out_of_step(time, previous) }
  }

  hours
}

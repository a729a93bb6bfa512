// The forecast of electrical load and heat demand, which is a CSV file with a row for each hour.
import csv
import unicode
import ./units { ClockHour, Power }

pub data Demand { time: ClockHour, load_kw: Power, heat_kw: Power, essential_kw: Power? = none }
Demand is csv.Csv

// What has to stay on in this hour if a machine trips. `usual` is the station's figure.
pub fn Demand.essential_load(self, usual: Power) -> Power {
  min(@essential_kw else usual, @load_kw)
}

// Maintenance is placed by counting rows from the first, so each row has to be the next hour.
pub type Forecast = List<Demand>
  where it.size > 0 and every row, demand in it { demand.time.hours_after(it[0].time) == row }

pub type BadForecast =
  | empty
  | out_of_step(time: ClockHour, previous: ClockHour)
  | misspelled(heading: Text)
  | repeated(heading: Text)

// Shows what's outside ASCII by its code, since it may be invisible or look like something else.
// Control characters are left for main, which escapes them in every message.
fn with_codes(text: Str) -> Text {
  var shown = ""
  for char in text.chars {
    if Int(char) < 0x80 or unicode.category(char) is :control {
      shown.push_char(char)
    } else {
      shown.add("<U+{Int(char).hex(4).upper_ascii()}>")
    }
  }

  shown
}

pub BadForecast is Shown {
  fn text(self) -> Text {
    match self {
      :empty => "the forecast has no hours"
      :out_of_step(time, previous) => "{time} isn't the hour after {previous}"
      :misspelled(heading) =>
        "the heading \"{with_codes(heading)}\" looks like a misspelled essential_kw"
      :repeated(heading) => "more than one column has the heading {heading}"
    }
  }
}

// This is all that `trim_cells` drops. With any other blank around it, even `essential_kw` would be
// ignored as an extra column.
const cell_padding = ascii_set(" \t")

// Unicode counts these as letters or symbols, but they're drawn as a blank.
const blank_glyphs: List<Char> = ['\u{2800}', '\u{fffc}', '\u{13441}', '\u{13442}', '\u{1d159}']

fn is_invisible(char: Char) -> Bool {
  not unicode.is_printable(char)
    or unicode.is_default_ignorable(char)
    or unicode.char_width(char) == 0
    or blank_glyphs.has(char)
}

fn is_misspelled(heading: Str) -> Bool {
  visible = unicode.split_where(heading, is_invisible).join("")
  unicode.name_key(visible).starts_with("essential")
    and heading.trim_chars(cell_padding) != "essential_kw"
}

fn check_headings(text: Str) {
  var reader = csv.reader(text, ',')
  if not reader.next() { return }
  if reader.row.first_where(is_misspelled) is some(heading) {
    fail BadForecast.misspelled(heading.trim_chars(cell_padding))
  }

  for name in csv.column_names<Demand>() {
    if reader.row.count(heading => heading.trim_chars(cell_padding) == name) > 1 {
      fail BadForecast.repeated(name)
    }
  }
}

pub fn parse(text: Str) -> Forecast {
  check_headings(text)

  // Any heading that's still repeated is an extra column's. A row may be as long as the file.
  options = csv.Options {
    header_rules: csv.HeaderRules { duplicate_names: :first },
    max_row_bytes: text.size,
  }

  records = csv.RecordOptions { allow_missing: ["essential_kw"], trim_cells: true }
  hours = csv.decode_with<Demand>(text, options, records: records) catch csv.RecordError(e) {
    // If a column is missing, the hint quotes the headings that weren't used.
    fail csv.RecordError { ..e, hint: with_codes(e.hint) }
  }

  if hours.is_empty() { fail BadForecast.empty }

  for row in 1..hours.size {
    time = hours[row].time
    previous = hours[row - 1].time
    if time.hours_after(previous) != 1 { fail BadForecast.out_of_step(time, previous) }
  }

  hours
}

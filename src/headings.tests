import server/scenarios { CommandResult, write_file }
import ./forecast { parse }
import ./input_files { essential_header, running_for, station_with, trip_forecast, trip_station }
import ./main { expect_result, refused, run_report, run_sheet, with_example, with_files }

fn one_hour_under(heading: Str) -> Text {
  "time,load_kw,heat_kw,{heading}\n2027-06-21 18:00,70,1,50\n"
}

test "a heading that begins with essential, but isn't essential_kw, is refused" {
  heading = each("essential", "Essential kW", "ESSENTIAL_KW", "essential_kW", "essential_kw2")
  padding = each("", " ", " \t")
  opening = each("", "\u{feff}", "\r\n")
  expect parse(opening + one_hour_under("{padding}{heading}{padding}")) fails BadHeading.misspelled(
    heading
  )
}

test "a misspelled heading is found wherever it is, and whatever else is wrong" {
  text = each(
    "\u{feff}Essentials,time,load_kw,heat_kw\n50,2027-06-21 18:00,70,1\n",
    "time,load_kw,heat_kw,essential_kw,Essentials\n2027-06-21 18:00,70,1,50,50\n",
    "time,load_kw,heat_kw,\"Essentials\"\n2027-06-21 18:00,70,1,50\n",
    "time,load_kw,heat_kw,Essentials,Essentials\n2027-06-21 18:00,70,1,50,50\n",
    "time,load_kw,heat_kw,Essentials",
  )
  expect parse(text) fails BadHeading.misspelled("Essentials")
}

test "no blank around essential_kw loses its figures silently" {
  blank = each("", " ", "\t", "\n", "\r", "\u{b}", "\u{c}", "\u{a0}", "\u{3000}")
  text = one_hour_under(each("\"{blank}essential_kw\"", "\"essential_kw{blank}\""))
  if blank is "" | " " | "\t" {
    expect parse(text)[0].essential_kw == 50
  } else {
    expect parse(text) fails BadHeading.misspelled(_)
  }
}

fn chars_with(property: Str) -> List<Char> {
  ranges = unicode.property_ranges(property) else panic("Unicode has no {property}")
  var chars = List<Char>()
  for range in ranges.chunks(2) {
    for code in range[0]..=range[1] {
      chars.push(Char.of(u32(code)) else panic("it's a surrogate"))
    }
  }

  chars
}

// Unicode's own lists, and then the letters and symbols that are drawn as a blank.
fn invisible_chars() -> List<Char> {
  ["Control", "Format", "White_Space", "Default_Ignorable_Code_Point"].flat_map(chars_with)
    + "\u{2800}\u{fffc}\u{13441}\u{13442}\u{16fe4}\u{1d159}".char_list()
}

fn is_read_or_refused(heading: Str) -> Bool {
  first = "\"{heading}\",time,load_kw,heat_kw\n50,2027-06-21 18:00,70,1\n"
  for text in [first, one_hour_under("\"{heading}\"")] {
    hours = parse(text) catch BadHeading.misspelled(_) { continue }
    if hours[0].essential_kw != 50 { return false }
  }

  true
}

test "no invisible character, anywhere in essential_kw, gets that column ignored" {
  heading = "essential_kw"
  at = each(0..=heading.size)
  for char in invisible_chars() {
    // An ordinary space between two letters can be seen.
    if char == ' ' and 0 < at < heading.size { continue }
    expect is_read_or_refused("{heading[..at]}{char}{heading[at..]}")
  }
}

test "no mix of invisible characters gets essential_kw ignored" (picks: List<(u8, u16)>) {
  chars = invisible_chars().filter(char => char != ' ')
  var heading = "essential_kw".char_list()
  for (at, pick) in picks {
    heading.insert(at % (heading.size + 1), chars[pick % chars.size])
  }

  padding = each("", " ", "\u{200b} ")
  expect is_read_or_refused(padding + heading.map(char => "{char}").join(""))
}

test "other extra columns are ignored" {
  heading = each("nonessential_kw", "non essential", "essentia", "wind", "")
  expect parse(one_hour_under(heading))[0].essential_kw is none
}

test "a misspelling that can be seen is ignored, with or without an invisible character" {
  heading = each("esential_kw", "#essential_kw", "essen tial_kw", "\u{975e}essential_kw")
  invisible = each("", "\u{feff}")
  expect parse(one_hour_under("{invisible}{heading}"))[0].essential_kw is none
}

expect parse("time,load_kw,heat_kw,note\n2027-06-21 18:00,70,1,essential work\n").size == 1

const read_headings: List<Text> = ["time", "load_kw", "heat_kw", "essential_kw"]

// One hour, with each of `extras` put among the four columns that are read.
fn one_hour_among(extras: [(u8, Text)]) -> Text {
  var headings = copy read_headings
  var cells: List<Text> = ["2027-06-21 18:00", "70", "1", "50"]
  for (place, heading) in extras {
    at = place % (headings.size + 1)
    headings.insert(at, heading)
    cells.insert(at, "9")
  }

  "{headings.join(",")}\n{cells.join(",")}\n"
}

// There are few headings to draw from, so that they're often equal.
fn extra_columns(picks: [(u8, u8)]) -> List<(u8, Text)> {
  headings: List<Text> = [
    "note",
    " note",
    "\"note\"",
    "",
    " ",
    "\t",
    "Time",
    "load",
    "\u{feff}time",
  ]
  picks.map(((place, pick)) => (place, headings[pick % headings.size]))
}

test "extra columns never change what's read" (picks: List<(u8, u8)>) {
  // A byte-order mark that began the file wouldn't be part of a heading.
  expect parse("\u{feff}" + one_hour_among(extra_columns(picks))) == parse(one_hour_among([]))
}

test "a column that's read is never repeated without being named" (
  picks: List<(u8, u8)>,
  place: u8,
) {
  name = read_headings[each(0..read_headings.size)]
  heading: Text = each("{name}", " {name}\t", "\"{name}\"")
  _ = parse("\u{feff}" + one_hour_among(extra_columns(picks) + [(place, heading)])) catch e {
    expect "{e}" == "more than one column has the heading {name}"
    return
  }

  panic("it was accepted")
}

test "a row may be longer than the CSV library's usual limit" {
  expect parse(one_hour_under("note".repeat(300_000))).size == 1
}

// The rest of this file runs the command, to see what the technician is told.

test "a misspelled essential_kw heading is refused, and quoted" with scenarios {
  expect_result(
    :report,
    station_with(gentoo: running_for(20)),
    "time,load_kw,heat_kw,Essential kW\n2027-06-22 09:00,81,60,50\n",
    refused(`forecast.csv: the heading "Essential kW" looks like a misspelled essential_kw`),
  )
}

test "a misspelled essential_kw heading gets no sheet" with scenarios {
  expect_result(
    :sheet,
    station_with(gentoo: running_for(20)),
    "time,load_kw,heat_kw, ESSENTIAL_KW \n2027-06-22 09:00,81,60,50\n",
    refused(`forecast.csv: the heading "ESSENTIAL_KW" looks like a misspelled essential_kw`),
  )
}

test "a heading with essential inside it is still ignored" with scenarios {
  station = station_with(gentoo: running_for(20))
  forecast =
    "time,load_kw,heat_kw,nonessential_kw\n2027-06-22 09:00,81,60,50\n2027-06-22 10:00,80,60,50\n"
  stdout = """
    Switching for 2 hours from 2027-06-22 09:00
    Already running: Gentoo

    No starts or stops.

    """
  expect_result(:sheet, station, forecast, CommandResult { exit_code: 0, stdout })
}

// The trip example's forecast, with something else for the heading essential_kw.
fn trip_forecast_under(heading: Str) -> Text {
  trip_forecast.utf8_lossy().replace("essential_kw", heading)
}

test "an invisible character before essential_kw is refused" with scenarios {
  invisible = each("\u{feff}", "\u{200b}")
  with_files(trip_station, trip_forecast_under("{invisible}essential_kw"), () => {
    result = run_report()
    expect result.exit_code == 2 and result.stdout == "" and run_sheet() == result
    expect result.stderr.contains("looks like a misspelled essential_kw")
  })
}

test "a refusal shows what's wrong with a heading that looks right" with scenarios {
  (heading, shown) = each(
    ("\"essential_kw\n\"", `essential_kw\x0a`),
    ("\u{feff}essential_kw", "<U+FEFF>essential_kw"),
    ("\u{200b}essential_kw", "<U+200B>essential_kw"),
    (" \tessential_kw\u{a0} ", "essential_kw<U+00A0>"),
  )
  expected = refused("forecast.csv: the heading \"{shown}\" looks like a misspelled essential_kw")
  expect_result(:report, trip_station, trip_forecast_under(heading), expected)
  expect_result(:sheet, trip_station, trip_forecast_under(heading), expected)
}

fn as_quoted(char: Char) -> Text {
  code = Int(char)
  match code {
    0x09 | 0x20..=0x7e => "{char}"
    0x00..=0x1f | 0x7f => "\\x{code.hex(2)}"
    0x80..=0x9f => "\\xc2\\x{code.hex(2)}"
    else => "<U+{code.hex(4).upper_ascii()}>"
  }
}

fn refusal_under(headings: Str) -> Text {
  write_file("forecast.csv", "{headings}\n")
  result = run_report()
  expect result.exit_code == 2 and result.stdout == ""
  result.stderr
}

fn expect_whole_quote(ending: [Char]) {
  heading = "essential_kw" + ending.map(char => "{char}").join("")
  if ending.all(char => char is ' ' | '\t') { return }
  shown = heading.trim_chars(ascii_set(" \t")).char_list().map(as_quoted).join("")
  expect refusal_under("time,load_kw,heat_kw,\" {heading.replace("\"", "\"\"")}\t\"")
    == "generators: forecast.csv: the heading \"{shown}\" looks like a misspelled essential_kw\n"
}

test "a misspelled heading is quoted whole, with a code for what isn't plain" (ending: List<Char>)
    with scenarios {
  with_example(() => expect_whole_quote(ending))
}

test "each kind of character is shown at the end of a misspelled heading" with scenarios {
  with_example(() => {
    for byte in 0..256 { expect_whole_quote([Char(u8(byte))]) }
    expect_whole_quote("\u{301}\u{200e}\u{202e}\u{2028}\u{3000}\u{e0001}\u{10ffff}".char_list())
  })
}

test "no refusal hides a character of the heading that it's about" with scenarios {
  name = each("time", "load_kw", "heat_kw", "essential_kw")
  char = each('\u{feff}', '\u{200b}', '\u{a0}')
  with_example(() => {
    refusal = refusal_under(essential_header.replace(name, "{name}{char}"))
    expect refusal.contains(name + as_quoted(char)) and refusal.bytes.is_ascii()
  })
}

// The trip example's forecast, with more on the end of its headings and of each row.
fn trip_forecast_with(headings: Str, cells: Str) -> Text {
  var text = ""
  for row, line in trip_forecast.utf8_lossy().lines() {
    text.add("{line}{if row == 0 { headings } else { cells }}\n")
  }

  text
}

test "extra columns with equal headings change nothing" with scenarios {
  (headings, cells) = each((",note,note", ",a,b"), (", , ", ", , "), (",note,note, , ", ",a,b, , "))
  with_files(trip_station, trip_forecast, () => {
    expected = (run_report(), run_sheet())
    write_file("forecast.csv", "\u{feff}" + trip_forecast_with(headings, cells))
    expect (run_report(), run_sheet()) == expected
  })
}

test "a repeated heat_kw is refused, and named" with scenarios {
  expect_result(
    :report,
    trip_station,
    trip_forecast_with(",heat_kw", ",5"),
    refused("forecast.csv: more than one column has the heading heat_kw"),
  )
}

import csv

const header = "time,load_kw,heat_kw\n"

test "a forecast runs on through midnight" {
  hours = parse("{header}2027-06-21 23:00,61.5,40\r\n2027-06-22 00:00, 58, 42.5\r\n")
  expect hours.map(hour => "{hour.time} {hour.load_kw} {hour.heat_kw}")
    == ["2027-06-21 23:00 61.5 40.0", "2027-06-22 00:00 58.0 42.5"]
}

expect parse(header) fails BadForecast.empty

test "a missing, repeated or earlier hour is refused" {
  next = each("20:00", "18:00", "17:00")
  expect parse(
    "{header}2027-06-21 18:00,1,1\n2027-06-21 {next},1,1\n"
  ) fails BadForecast.out_of_step(_, _)
}

test "a load that's negative, huge, too fine or not a number is refused" {
  load = each("-1", "100000.1", "1.25", "", "high")
  expect parse("{header}2027-06-21 18:00,{load},1\n") fails csv.RecordError { line: 2, .. }
}

test "an hour's essential load is its own figure or else the station's, up to its load" {
  (load, cell, expected): (Int, Str, Power) = each(
    (70, "45.5", 45.5),
    (70, "0", 0),
    (70, "", 35),
    (70, "  ", 35),
    (70, "90", 70),
    (20, "", 20),
  )
  hours = parse("time,load_kw,heat_kw, essential_kw\n2027-06-21 18:00,{load},1,{cell}\n")
  expect hours[0].essential_load(usual: 35) == expected
}

expect parse("{header}2027-06-21 18:00,70,1\n")[0].essential_load(usual: 35) == 35

test "a bad essential figure is refused, with its column" {
  figure = each("-5", "100000.1", "1.25", "high")
  _ = parse("time,load_kw,heat_kw,essential_kw\n2027-06-21 18:00,1,1,{figure}\n") catch e {
    expect "{e}".contains("essential_kw")
    return
  }

  panic("it was accepted")
}

fn one_hour_under(heading: Str) -> Text {
  "time,load_kw,heat_kw,{heading}\n2027-06-21 18:00,70,1,50\n"
}

test "a heading that begins with essential, but isn't essential_kw, is refused" {
  heading = each("essential", "Essential kW", "ESSENTIAL_KW", "essential_kW", "essential_kw2")
  padding = each("", " ", " \t")
  opening = each("", "\u{feff}", "\r\n")
  expect parse(
    opening + one_hour_under("{padding}{heading}{padding}")
  ) fails BadForecast.misspelled(heading)
}

test "a misspelled heading is found wherever it is, and whatever else is wrong" {
  text = each(
    "\u{feff}Essentials,time,load_kw,heat_kw\n50,2027-06-21 18:00,70,1\n",
    "time,load_kw,heat_kw,essential_kw,Essentials\n2027-06-21 18:00,70,1,50,50\n",
    "time,load_kw,heat_kw,\"Essentials\"\n2027-06-21 18:00,70,1,50\n",
    "time,load_kw,heat_kw,Essentials,Essentials\n2027-06-21 18:00,70,1,50,50\n",
    "time,load_kw,heat_kw,Essentials",
  )
  expect parse(text) fails BadForecast.misspelled("Essentials")
}

test "no blank around essential_kw loses its figures silently" {
  blank = each("", " ", "\t", "\n", "\r", "\u{b}", "\u{c}", "\u{a0}", "\u{3000}")
  text = one_hour_under(each("\"{blank}essential_kw\"", "\"essential_kw{blank}\""))
  if blank is "" | " " | "\t" {
    expect parse(text)[0].essential_kw == 50
  } else {
    expect parse(text) fails BadForecast.misspelled(_)
  }
}

fn chars_with(property: Str) -> List<Char> {
  ranges = unicode.property_ranges(property) else panic("Unicode has no {property}")
  var chars = List<Char>()
  for range in ranges.chunks(2) {
    for code in range[0]..=range[1] {
      chars.push(Char.of(u32(code)) else panic("it's a surrogate"))
    }
  }

  chars
}

// Unicode's own lists, and then the letters and symbols that are drawn as a blank.
fn invisible_chars() -> List<Char> {
  ["Control", "Format", "White_Space", "Default_Ignorable_Code_Point"].flat_map(chars_with)
    + "\u{2800}\u{fffc}\u{13441}\u{13442}\u{16fe4}\u{1d159}".char_list()
}

fn is_read_or_refused(heading: Str) -> Bool {
  first = "\"{heading}\",time,load_kw,heat_kw\n50,2027-06-21 18:00,70,1\n"
  for text in [first, one_hour_under("\"{heading}\"")] {
    hours = parse(text) catch BadForecast.misspelled(_) { continue }
    if hours[0].essential_kw != 50 { return false }
  }

  true
}

test "no invisible character, anywhere in essential_kw, gets that column ignored" {
  heading = "essential_kw"
  at = each(0..=heading.size)
  for char in invisible_chars() {
    // An ordinary space between two letters can be seen.
    if char == ' ' and 0 < at < heading.size { continue }
    expect is_read_or_refused("{heading[..at]}{char}{heading[at..]}")
  }
}

test "no mix of invisible characters gets essential_kw ignored" (picks: List<(u8, u16)>) {
  chars = invisible_chars().filter(char => char != ' ')
  var heading = "essential_kw".char_list()
  for (at, pick) in picks {
    heading.insert(at % (heading.size + 1), chars[pick % chars.size])
  }

  padding = each("", " ", "\u{200b} ")
  expect is_read_or_refused(padding + heading.map(char => "{char}").join(""))
}

test "other extra columns are ignored" {
  heading = each("nonessential_kw", "non essential", "essentia", "wind", "")
  expect parse(one_hour_under(heading))[0].essential_kw is none
}

test "a misspelling that can be seen is ignored, with or without an invisible character" {
  heading = each("esential_kw", "#essential_kw", "essen tial_kw", "\u{975e}essential_kw")
  invisible = each("", "\u{feff}")
  expect parse(one_hour_under("{invisible}{heading}"))[0].essential_kw is none
}

expect parse("time,load_kw,heat_kw,note\n2027-06-21 18:00,70,1,essential work\n").size == 1

const read_headings: List<Text> = ["time", "load_kw", "heat_kw", "essential_kw"]

// One hour, with each of `extras` put among the four columns that are read.
fn one_hour_among(extras: [(u8, Text)]) -> Text {
  var headings = copy read_headings
  var cells: List<Text> = ["2027-06-21 18:00", "70", "1", "50"]
  for (place, heading) in extras {
    at = place % (headings.size + 1)
    headings.insert(at, heading)
    cells.insert(at, "9")
  }

  "{headings.join(",")}\n{cells.join(",")}\n"
}

// There are few headings to draw from, so that they're often equal.
fn extra_columns(picks: [(u8, u8)]) -> List<(u8, Text)> {
  headings: List<Text> = [
    "note",
    " note",
    "\"note\"",
    "",
    " ",
    "\t",
    "Time",
    "load",
    "\u{feff}time",
  ]
  picks.map(((place, pick)) => (place, headings[pick % headings.size]))
}

test "extra columns never change what's read" (picks: List<(u8, u8)>) {
  // A byte-order mark that began the file wouldn't be part of a heading.
  expect parse("\u{feff}" + one_hour_among(extra_columns(picks))) == parse(one_hour_among([]))
}

test "a column that's read is never repeated without being named" (
  picks: List<(u8, u8)>,
  place: u8,
) {
  name = read_headings[each(0..read_headings.size)]
  heading: Text = each("{name}", " {name}\t", "\"{name}\"")
  _ = parse("\u{feff}" + one_hour_among(extra_columns(picks) + [(place, heading)])) catch e {
    expect "{e}" == "more than one column has the heading {name}"
    return
  }

  panic("it was accepted")
}

test "a row may be longer than the CSV library's usual limit" {
  expect parse(one_hour_under("note".repeat(300_000))).size == 1
}

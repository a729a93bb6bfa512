// Reads the forecast's rows by their headings. Spaces and tabs at a heading's ends don't count.
// - A column is read if its heading is a field of Demand. Only essential_kw may be missing.
// - The forecast is refused if one of those headings is repeated, or if another looks like a
//   misspelled essential_kw, whose figures would be lost without a word.
// - Any other column is ignored, even if its heading is repeated.
import csv
import unicode
import ./forecast { Demand }

pub type BadHeading = misspelled(heading: Text) | repeated(heading: Text)

pub BadHeading is Shown {
  fn text(self) -> Text {
    match self {
      :misspelled(heading) =>
        "the heading \"{with_codes(heading)}\" looks like a misspelled essential_kw"
      :repeated(heading) => "more than one column has the heading {heading}"
    }
  }
}

pub fn read_rows(text: Str) -> List<Demand> {
  check(text)

  // The library can only refuse every repeated heading, or none. `check` has refused those that are
  // read, so it doesn't matter which of the rest comes first. A row may be as long as the file.
  options = csv.Options {
    header_rules: csv.HeaderRules { duplicate_names: :first },
    max_row_bytes: text.size,
  }

  records = csv.RecordOptions { allow_missing: ["essential_kw"], trim_cells: true }
  csv.decode_with<Demand>(text, options, records: records) catch csv.RecordError(e) {
    // If a column is missing, the hint quotes the headings that weren't used. One of them may look
    // just like the missing one.
    fail csv.RecordError { ..e, hint: with_codes(e.hint) }
  }
}

// This is all that `trim_cells` drops. With any other blank around it, even `essential_kw` would be
// ignored as an extra column.
const cell_padding = ascii_set(" \t")

fn check(text: Str) {
  var reader = csv.reader(text, ',')
  if not reader.next() { return }
  headings = reader.row.map(heading => heading.trim_chars(cell_padding))

  if headings.first_where(is_misspelled) is some(heading) { fail BadHeading.misspelled(heading) }
  for name in csv.column_names<Demand>() {
    if headings.count(heading => heading == name) > 1 { fail BadHeading.repeated(name) }
  }
}

// It begins with "essential", in any case and once its invisible characters are left out.
fn is_misspelled(heading: Str) -> Bool {
  visible = unicode.split_where(heading, is_invisible).join("")
  unicode.name_key(visible).starts_with("essential") and heading != "essential_kw"
}

// Unicode counts these as letters or symbols, but they're drawn as a blank.
const blank_glyphs: List<Char> = ['\u{2800}', '\u{fffc}', '\u{13441}', '\u{13442}', '\u{1d159}']

fn is_invisible(char: Char) -> Bool {
  not unicode.is_printable(char)
    or unicode.is_default_ignorable(char)
    or unicode.char_width(char) == 0
    or blank_glyphs.has(char)
}

// Shows what's outside ASCII by its code, since it may be invisible or look like something else.
// Control characters are left for main, which escapes them in every message.
fn with_codes(text: Str) -> Text {
  var shown = ""
  for char in text.chars {
    if Int(char) < 0x80 or unicode.category(char) is :control {
      shown.push_char(char)
    } else {
      shown.add("<U+{Int(char).hex(4).upper_ascii()}>")
    }
  }

  shown
}

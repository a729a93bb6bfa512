const example: [u8] = embed "../example/station.json"

// Parses the example with one piece of its text replaced, and returns why it was refused.
fn refusal(before: Str, after: Str) -> Text {
  _ = parse(example.utf8_lossy().replace(before, after)) catch e { return "{e}" }
  "accepted"
}

test "the example station is read" {
  generators = parse(example.utf8_lossy()).generators
  expect generators.map(generator => generator.running_for_hours) == [none, 2, none]
  expect "{generators[1].maintenance[0].until}" == "2027-06-22 15:00"
}

test "two names that would head their columns alike are refused" {
  (first, second) =
    each(("Gentoo", "Gentoo "), ("G\\u0001", "G\\u0002"), ("Ade\u{301}lie", "Ad\u{e9}lie"))
  text = example.utf8_lossy().replace("Gentoo", second).replace("Adelie", first)
  expect refusal(example.utf8_lossy(), text).contains("each generator needs a name of its own")
}

test "a mistake is refused, with its place" {
  (before, after, message) = each(
    ("maintenance", "maintainance", "Did you mean maintenance?"),
    ("15:00", "09:00", "maintenance[0]\": `until` must be after `from`"),
    ("15:00", "15:30", "maintenance[0].until\": must be a whole hour"),
    ("Gentoo", "Adelie", "each generator needs a name of its own"),
    (`"rating_kw": 60`, `"rating_kw": 0`, `[0].rating_kw": must be more than 0`),
    (`"min_run_hours": 3`, `"min_run_hours": 0`, `[0].min_run_hours": must be at least 1`),
    ("2.4, ", "", `[0].litres_per_hour": has the wrong number of items`),
  )
  expect refusal(before, after).contains(message)
}

test "nothing is essential, and a machine holds its rating in a trip, unless the file says so" {
  plain = parse(example.utf8_lossy())
  expect plain.essential_kw == 0
  expect plain.generators.map(generator => generator.trip_rating()) == [60, 100, 160]

  given = parse(
    example.utf8_lossy()
      .replace(`"reserve_kw"`, `"essential_kw": 35.5, "reserve_kw"`)
      .replace(`"rating_kw": 60`, `"rating_kw": 60, "trip_kw": 66`)
      .replace(`"rating_kw": 160`, `"rating_kw": 160, "trip_kw": 0.1`)
  )
  expect given.essential_kw == 35.5
  expect given.generators.map(generator => generator.trip_rating()) == [66, 100, 0.1]
}

test "a bad essential_kw or trip_kw is refused, with its name" {
  (field, neighbor) = each(("essential_kw", `"reserve_kw"`), ("trip_kw", `"rating_kw"`))
  figure = each("-1", "100000.1", "1.25", `"high"`, "null")
  expect refusal(neighbor, "\"{field}\": {figure}, {neighbor}").contains(field)
}

expect refusal(`"rating_kw"`, `"trip_kw": 0, "rating_kw"`).contains(`trip_kw": must be more than 0`)

import ./samples { clocks_text, file, utc }

test "clocks change at the right minute" {
  zone = parse(file(clocks_text)).zones["New_York"]
  expect zone.offset_at(utc("2027-03-14 06:59")) == -300
  expect zone.offset_at(utc("2027-03-14 07:00")) == -240
  expect zone.offset_at(utc("2027-11-07 05:59")) == -240
  expect zone.offset_at(utc("2027-11-07 06:00")) == -300
}

test "a zone knows the table's dates on its own clock, and no others" {
  zone = parse(file(clocks_text)).zones["Manila"]
  start = utc("2026-12-31 16:00")
  end = utc("2027-12-31 16:00")
  expect zone.knows(Span { start, end })
  expect not zone.knows(Span { start: start - 1, end })
  expect not zone.knows(Span { start, end: end + 1 })
}

fn refusal(text: Str) -> Text {
  _ = parse(file(text)) catch e { return e.message }
  "accepted"
}

test "a table has to say which dates it covers" {
  expect refusal("") == "f: {dates_hint}"
  expect refusal(each("zone Manila +08:00", "dates 2027-01-02 to 2027-01-01"))
    == "f:1: {dates_hint}"
}

test "a mistake in a zone is refused" {
  dates = "dates 2027-01-01 to 2027-12-31\n"
  expect refusal(dates + each("zone Manila", "zone Manila 8", "2027-03-14 02:00 -04:00"))
    == "f:2: {zone_hint}"
  expect refusal(dates + "zone A +08:00\nzone A +09:00")
    == "f:3: the zone A is already in the table"
}

test "a mistake in a change is refused" {
  start = "dates 2027-01-01 to 2027-12-31\nzone A -05:00\n2027-03-14 02:00 -04:00\n"
  expect refusal(
    start + each("2027-02-30 02:00 -05:00", "2027-11-07 02:00", "2027-11-07 2:00 -05:00")
  ) == "f:4: expected a zone, or a change such as `2027-03-14 02:00 -04:00`"
  expect refusal(start + "2027-11-07 02:00 -04:00")
    == "f:4: A is already at -04:00: give the new offset"
  expect refusal(start + each("2027-03-01", "2028-01-01") + " 02:00 -05:00")
    == "f:4: a change has to be inside the table's dates, and after the one above it"
}

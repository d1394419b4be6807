import ./clock_table
import ./roster_reader
import ./samples { dates, file, in_utc, roster_of }

const acme = "client A Acme in New_York\n    9 10"

test "a period runs from midnight to midnight at the agency" {
  period = Period.of(roster_of(acme), dates("2027-03-08", "2027-03-14"), 660)
  expect in_utc([period.span, period.window])
    == ["03-07 16:00 to 03-14 16:00", "03-06 16:00 to 03-15 16:00"]
}

test "dates are refused unless the table has every clock for the whole window" {
  expect Period.of(roster_of(acme), dates("2027-01-03", "2027-12-30"), 660) succeeds

  // On January 1 in Manila, it's still 2026 in New York.
  expect Period.of(
    roster_of(acme),
    dates(each("2027-01-02", "2026-06-01"), "2027-02-01"),
    660,
  ) fails :beyond_table
  expect Period.of(
    roster_of(acme),
    dates("2027-12-01", each("2027-12-31", "9999-12-31")),
    660,
  ) fails :beyond_table
}

test "the window reaches back as far as a short rest could" {
  period = Period.of(roster_of(acme), dates("2027-03-08", "2027-03-14"), 36 * 60)
  expect in_utc([period.window]) == ["03-06 04:00 to 03-15 16:00"]
}

test "the table has to cover the date that the roster was drawn" {
  drawn = roster_of("drawn {each("2026-06-01", "2027-01-01", "2028-01-01")}\n{acme}")
  expect Period.of(drawn, dates("2027-03-08", "2027-03-14"), 660) fails :drawn_beyond_table
}

test "a date that the agency's clock skips is refused" {
  clocks = clock_table.parse(
    file("dates 2011-01-01 to 2012-12-31\nzone Apia -10:00\n2011-12-30 00:00 +14:00")
  )
  samoa = roster_reader.parse([file("agency Apia\nclient A Acme in Apia\n    9 10")], clocks)
  expect Period.of(samoa, dates("2011-12-30", "2011-12-30"), 660) fails :no_minutes
  expect Period.of(samoa, dates("2011-12-29", "2011-12-31"), 660).span.length() == 2 * 1440
}

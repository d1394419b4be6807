import ./findings { Findings }
import ./samples { dates, in_utc, roster_of }

// Acme needs 09:00 to 13:00 on Mondays in London. Maria's strip starts at 17:00 in Manila, which in
// winter is 09:00 in London.
fn new_gaps_of(drawn: Str, strip: Str, first: Str, last: Str) -> List<Text> {
  acme = "client A Acme in London\n    9   13\nMon ####"
  roster = roster_of("{drawn}\n{acme}\nassistant Maria\n    17  21\nMon {strip}")
  period = Period.of(roster, dates(first, last), 0)
  in_utc(Findings.of(roster, period).new_gaps[0].within(period.span).runs)
}

test "a gap that was always in the drawings isn't put down to the clocks" {
  // 09:00 and 10:00 are uncovered in summer, but 09:00 was uncovered in winter too.
  expect new_gaps_of("", ".AAA", "2027-03-22", "2027-03-29") == ["03-29 09:00 to 03-29 10:00"]
}

test "a break that moves to another local hour is a new gap" {
  expect new_gaps_of("", "A~AA", "2027-03-22", "2027-03-29")
    == ["03-29 08:00 to 03-29 09:00", "03-29 10:00 to 03-29 11:00"]
}

test "clocks are compared with the date that the roster was drawn, or else the report's first" {
  expect new_gaps_of("", "AAAA", "2027-06-07", "2027-06-07") == []
  expect new_gaps_of("drawn 2027-01-04", "AAAA", "2027-06-07", "2027-06-07")
    == ["06-07 08:00 to 06-07 09:00"]
}

test "a gap is due to clocks only if there'd be no clash without the change" {
  // The break is at 10:00 in London all year.
  london = "hours in London\n    9   13\nMon .~"
  expect new_gaps_of("", "AAAA\n{london}", "2027-03-22", "2027-03-29")
    == ["03-29 08:00 to 03-29 09:00"]
}

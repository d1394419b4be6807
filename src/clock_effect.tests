import ./findings { Findings }
import ./samples { dates, in_utc, roster_of }

// Acme needs 09:00 to 13:00 on Mondays in London. Maria's strip starts at 17:00 in Manila, which in
// winter is 09:00 in London.
fn due_gaps(drawn: Str, strip: Str, first: Str, last: Str) -> List<Text> {
  acme = "client A Acme in London\n    9   13\nMon ####"
  roster = roster_of("{drawn}\n{acme}\nassistant Maria\n    17  21\nMon {strip}")
  period = Period.of(roster, dates(first, last), 0)
  in_utc(Findings.of(roster, period).due_to_clocks[0].within(period.span).runs)
}

test "a gap that was always in the drawings isn't put down to the clocks" {
  // 09:00 and 10:00 are uncovered in summer, but 09:00 was uncovered in winter too.
  expect due_gaps("", ".AAA", "2027-03-22", "2027-03-29") == ["03-29 09:00 to 03-29 10:00"]
}

test "a break that moves to another local hour leaves a gap that's due to clocks" {
  expect due_gaps("", "A~AA", "2027-03-22", "2027-03-29")
    == ["03-29 08:00 to 03-29 09:00", "03-29 10:00 to 03-29 11:00"]
}

test "clocks are compared with the date that the roster was drawn, or else the report's first" {
  expect due_gaps("", "AAAA", "2027-06-07", "2027-06-07") == []
  expect due_gaps("drawn 2027-01-04", "AAAA", "2027-06-07", "2027-06-07")
    == ["06-07 08:00 to 06-07 09:00"]
}

test "a gap is due to clocks only if there'd be no clash without the change" {
  // The break is at 10:00 in London all year.
  london = "hours in London\n    9   13\nMon .~"
  expect due_gaps("", "AAAA\n{london}", "2027-03-22", "2027-03-29")
    == ["03-29 08:00 to 03-29 09:00"]
}

// Maria has these hours from 16:00 in Manila, which in summer is 09:00 in London.
fn summer_hours(dates: Str) -> Text { "\nhours {dates}\n    16  20\nMon AAAA" }

test "a drawing's `from` stands in for `drawn`, or for the report's first date, if it's later" {
  (drawn, first) = each(("drawn 2027-01-04", "2027-11-01"), ("", "2027-03-22"))
  expect due_gaps(drawn, summer_hours("from 2027-03-29"), first, "2027-11-01")
    == ["11-01 12:00 to 11-01 13:00"]
}

test "a `from` that's earlier than `drawn` changes nothing" {
  drawn = each("drawn 2027-11-01", "")
  expect due_gaps(drawn, summer_hours("from 2027-03-29"), "2027-11-01", "2027-11-01") == []
}

test "a drawing's `from` is the clocks as that date starts at the agency" {
  // London's clock changes at 09:00 on March 28 in Manila.
  hours = summer_hours("from 2027-03-28")
  expect due_gaps("drawn 2027-01-04", hours, "2027-11-01", "2027-11-01") == []
}

// Maria keeps these hours from 17:00 in Manila, beside any that start later.
fn lasting_hours(strip: Str) -> Text { "\nhours to 9999-12-31\n    17  21\nMon {strip}" }

test "a drawing's `from` stands in for that drawing alone" {
  // The first drawing has 09:00 in winter, and the second leaves it out in summer.
  hours = lasting_hours("A") + "\nhours from 2027-03-29\n    16  20\nMon ..AA"
  expect due_gaps("drawn 2027-01-04", hours, "2027-06-07", "2027-06-07")
    == ["06-07 08:00 to 06-07 09:00"]

  // Hours that would have been right in winter were never meant for it.
  late = "\nhours from 2027-03-29\n    17  21\nMon AAAA"
  expect due_gaps("drawn 2027-01-04", late, "2027-06-07", "2027-06-07") == []
}

test "a drawing may start after the clock table ends" {
  from = each("2027-12-31", "2028-01-01", "2028-01-02", "9999-12-31")
  hours =
    lasting_hours("AAAA") + "\nhours from {from} in {each("Lord_Howe", "New_York")}\n    0 1\nMon A"
  expect due_gaps("drawn 2027-06-01", hours, "2027-12-27", "2027-12-29") == []
}

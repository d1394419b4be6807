import ./findings { Findings }
import ./samples { dates, in_utc, roster_of }

fn findings_on(text: Str, first: Str, last: Str) -> Findings {
  roster = roster_of(text)
  period = Period.of(roster, dates(first, last), 11 * 60)
  Findings.of(apply(roster, period), period)
}

// A column is an hour, and a strip runs from midnight.
const hourly = "        0     6     12    18"
const all_day = "AAAAAAAAAAAAAAAAAAAAAAAA"

fn jo_in(zone: Str, lines: Str) -> Text {
  clients = "client A Acme in London\n    0 1\nclient B Bo in London\n    0 1"
  "{clients}\nassistant Jo in {zone}\n{hourly}\n{lines}"
}

// Returns Jo's shifts that have a minute in the dates. In February, London's clock is at UTC.
fn shifts_of(zone: Str, lines: Str, first: Str, last: Str) -> List<Text> {
  found = findings_on(jo_in(zone, lines), first, last)
  in_utc(found.duties[0].shifts.touching(found.period.span))
}

test "a night that starts on leave goes whole, and one that ends on leave is worked whole" {
  nights = "Mon-Sun A~A...................AA\nleave 2027-02-09 to 2027-02-10"
  expect shifts_of("London", nights, "2027-02-09", "2027-02-12")
    == ["02-08 22:00 to 02-09 03:00", "02-11 22:00 to 02-12 03:00"]
}

test "a shift goes by the date on which it starts, and not by the day of its strip" {
  late = "hours\n        22  0   2\nMon-Wed ....AAAA\nleave 2027-02-09"
  expect shifts_of("London", late, "2027-02-08", "2027-02-12")
    == ["02-10 00:00 to 02-10 02:00", "02-11 00:00 to 02-11 02:00"]
}

test "a shift may start with a break, or in another drawing" {
  evening = "Mon     .......................{each("~", "B")}"
  lines = "{evening}\nhours\n{hourly}\nTue     AA...A\nleave"
  expect shifts_of("London", "{lines} 2027-02-08", "2027-02-08", "2027-02-10")
    == ["02-09 05:00 to 02-09 06:00"]
  expect shifts_of("London", "{lines} 2027-02-09", "2027-02-08", "2027-02-10")
    == ["02-08 23:00 to 02-09 02:00"]
}

test "the dates are on the assistant's own clock, and not the drawing's or the agency's" {
  // In New York, 02:00 on Tuesday in London is still Monday.
  lines = "hours in London\n{hourly}\nTue-Wed ..A\nleave 2027-02-08"
  expect shifts_of("New_York", lines, "2027-02-08", "2027-02-12") == ["02-10 02:00 to 02-10 03:00"]
}

test "a shift's clashes and short rests go with it" {
  lines = "Mon-Tue ......AA..............AA\nhours\n{hourly}\nTue     .......B"
  duty = findings_on(jo_in("Manila", lines), "2027-02-09", "2027-02-09").duties[0]
  expect duty.short_rests.size == 1 and duty.clashes.size == 1

  away = findings_on(jo_in("Manila", "{lines}\nleave 2027-02-09"), "2027-02-09", "2027-02-09")
  expect not away.has_problems()
}

test "a long shift goes by its start, however long before the report that was" {
  lines = "hours from 2027-01-11\n{hourly}\nMon-Sun {all_day}\nleave"
  expect shifts_of("London", "{lines} 2027-01-11", "2027-10-04", "2027-10-04") == []

  other_dates = each("2027-01-10", "2027-01-12 to 2027-12-31")
  expect shifts_of("London", "{lines} {other_dates}", "2027-10-04", "2027-10-04")
    == ["10-02 16:00 to 10-05 16:00"]
}

test "a shift may start before the clock table does" {
  lines = "hours from 2026-06-01\n{hourly}\nMon-Sun {all_day}\nleave"
  expect shifts_of("New_York", "{lines} 2026-06-01", "2027-02-08", "2027-02-08") == []

  other_dates = each("2020-01-01 to 2026-05-31", "2026-06-02 to 2031-12-31")
  expect shifts_of("New_York", "{lines} {other_dates}", "2027-02-08", "2027-02-08")
    == ["02-06 16:00 to 02-09 16:00"]
}

test "a shift from before the table, on another clock, is refused if it may start on leave" {
  lines = "hours from 2026-12-31 in London\n{hourly}\nMon-Sun {all_day}\nleave"
  expect shifts_of("New_York", "{lines} 2026-12-30", "2027-02-08", "2027-02-08") fails Mistake {
    message: "the clock table has to cover the start of Jo's shift, which may be on leave",
  }

  expect shifts_of("New_York", "{lines} 2027-01-02", "2027-02-08", "2027-02-08")
    == ["02-06 16:00 to 02-09 16:00"]
}

test "a shift from before the table isn't refused if it's over before it could matter" {
  // The report starts at 16:00 UTC on January 2, and a rest is short if it's under 11 hours.
  lines = "leave 2026-12-20 to 2027-01-05\nhours in London\n{hourly}\nThu-Fri {all_day}\nSat"
  expect shifts_of("Manila", "{lines}     AAAAA", "2027-01-03", "2027-01-03") == []
  expect shifts_of("Manila", "{lines}     AAAAAA", "2027-01-03", "2027-01-03") fails Mistake { .. }
}

test "a shift that has always been going starts on no date" {
  lines = "Mon-Sun {all_day}\nleave 1990-01-01 to 9999-12-31"
  expect shifts_of("London", lines, "2027-02-08", "2027-02-08") == ["02-06 16:00 to 02-09 16:00"]
}

test "a shift in a repeated hour goes by the date that the clock shows" {
  // At 03:00 UTC, as Sunday would start in Santiago, it's 23:00 on Saturday again.
  lines = "hours in London\n{hourly}\nSun     ....A\nleave"
  expect shifts_of("Santiago", "{lines} 2027-04-03", "2027-04-04", "2027-04-04") == []
  expect shifts_of("Santiago", "{lines} 2027-04-04", "2027-04-04", "2027-04-04")
    == ["04-04 03:00 to 04-04 04:00"]
}

// Returns the minutes that are due to clocks, for a client who needs every minute.
fn due_to_clocks(client_zone: Str, jo: Str, first: Str, last: Str) -> List<Text> {
  acme = "client A Acme in {client_zone}\n{hourly}\nMon-Sun {all_day}"
  found = findings_on("drawn 2027-01-04\n{acme}\n{jo}", first, last)
  in_utc(found.due_to_clocks[0].within(found.period.span).runs)
}

test "a shift that a clock moves across midnight is the same shift had no clock changed" {
  // 11:00 on Monday in New York is Tuesday in Manila in winter, but Monday in summer.
  jo = "assistant Jo\nhours in New_York\n{hourly}\nMon     ...........AAAA\nleave"
  expect due_to_clocks("Manila", "{jo} 2027-06-07", "2027-06-07", "2027-06-08") == []
  expect due_to_clocks("Manila", "{jo} 2027-06-08", "2027-06-07", "2027-06-08")
    == ["06-07 19:00 to 06-07 20:00"]
}

test "a skipped hour makes nothing due to clocks, if it would have been leave" {
  // New York skips 02:00 to 03:00 on March 14. It's the end, the start or the whole of the shift.
  (strips, date) = each(
    ("Sat     .......................A\nSun     AAA", "2027-03-13"),
    ("Sun     ..AAA", "2027-03-14"),
    ("Sun     ..A", "2027-03-14"),
  )

  jo = "assistant Jo in New_York\n{hourly}\n{strips}"
  expect due_to_clocks("Manila", jo, "2027-03-14", "2027-03-14").size == 1
  expect due_to_clocks("Manila", "{jo}\nleave {date}", "2027-03-14", "2027-03-14") == []
}

test "a skipped hour at the end of a shift that's worked is still due to clocks" {
  jo = "assistant Jo in New_York\n{hourly}\nSat     .......................A\nSun     AAA"
  expect due_to_clocks("Manila", "{jo}\nleave 2027-03-14", "2027-03-14", "2027-03-14")
    == ["03-14 07:00 to 03-14 08:00"]
}

import ./samples { in_utc, roster_of, utc }

// Places a strip for Sundays on the weekend around `date`. A column is half an hour from 22:00 on
// Saturday.
fn placed(zone: Str, date: Str, strip: Str) -> List<Text> {
  person = roster_of("client A Acme in {zone}\n    22  0   2   4\nSat {strip}").clients[0].person
  midnight = utc("{date} 00:00")
  window = Span { start: midnight - 1440, end: midnight + 1440 }
  in_utc(client_minutes(person, :client('A'), window).runs)
}

test "an ordinary night" {
  expect placed("New_York", "2027-03-07", "....AAAAAAAA") == ["03-07 05:00 to 03-07 09:00"]
  expect placed("Manila", "2027-03-07", "AAAAAA") == ["03-06 14:00 to 03-06 17:00"]
}

test "an hour that's skipped isn't placed" {
  expect placed("New_York", "2027-03-14", "....AAAAAAAA") == ["03-14 05:00 to 03-14 08:00"]
  expect placed("New_York", "2027-03-14", "........AA") == []
}

test "an hour that repeats is needed both times" {
  expect placed("New_York", "2027-11-07", "....AAAAAAAA") == ["11-07 04:00 to 11-07 09:00"]
  expect placed("New_York", "2027-11-07", "......A")
    == ["11-07 05:00 to 11-07 05:30", "11-07 06:00 to 11-07 06:30"]
}

test "a clock may change by half an hour, or go back into the day before" {
  expect placed("Lord_Howe", "2027-04-04", "....AAAAAAAA") == ["04-03 13:00 to 04-03 17:30"]
  expect placed("Santiago", "2027-04-04", "AAAA") == ["04-04 01:00 to 04-04 04:00"]
}

test "a client needs a minute if any of their drawings does" {
  expect placed("Manila", "2027-03-07", "AAAA\nhours\n    23 0\nSat AAAAAA")
    == ["03-06 14:00 to 03-06 17:00"]
}

// Returns when Jo works for Acme in the two weeks around `date`.
fn worked_around(date: Str, drawings: Str) -> List<Text> {
  jo = roster_of("client A Acme in Manila\n    0 1\nassistant Jo\n{drawings}").assistants[0]
  midnight = utc("{date} 00:00")
  window = Span { start: midnight - 7 * 1440, end: midnight + 7 * 1440 }
  in_utc(Timeline(jo, window).marked(:client('A')).runs)
}

test "a drawing's dates pick whole strips, on its own clock" {
  nights = "hours from 2027-02-02 to 2027-02-03 in New_York\n        22  0   2\nMon-Sun AAAAAAAA"
  expect worked_around("2027-02-02", nights)
    == ["02-03 03:00 to 02-03 07:00", "02-04 03:00 to 02-04 07:00"]
}

test "a dated strip replaces its weekday in its own drawing only" {
  drawings = """
    hours to 2027-02-02 in London
               9   13
    Tue        AAAA
    2027-02-02
    hours from 2027-02-02 to 2027-02-02 in London
               9   13
    Tue        ..AA
    """
  expect worked_around("2027-02-03", drawings) == ["02-02 11:00 to 02-02 13:00"]
}

test "a repeated hour at the edge of a drawing's dates goes with the strip that it's in" {
  // At 06:00 UTC, 02:00 becomes 01:00. Each strip has the 24 hours from 01:00.
  strips = "in New_York\n        1  13\nMon-Sun AAAAAA"
  expect worked_around("2027-11-07", "hours from 2027-11-06 to 2027-11-06 {strips}")
    == ["11-06 05:00 to 11-07 05:00"]
  expect worked_around("2027-11-07", "hours from 2027-11-07 to 2027-11-07 {strips}")
    == ["11-07 05:00 to 11-08 06:00"]
}

test "an assistant's bar can be followed past either end of the clock table" {
  nights = "hours in New_York\n        22  0   2\nThu-Fri AAAAAAAA"
  expect worked_around("2026-12-31", nights)[2] == "01-01 03:00 to 01-01 07:00"
  expect worked_around("2027-12-31", nights).last() == "01-01 03:00 to 01-01 07:00"
}

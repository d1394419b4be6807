// Days 0 to 9, on a clock that starts at UTC.
fn ten_days() -> Zone {
  Zone.new("Here", Stretch { span: Span { start: 0, end: 14_400 }, offset: 0 })
}

test "a change is given on the old clock" {
  var zone = ten_days()
  expect zone.add_change(120, 60)
  expect zone.add_change(1560, 0)
  expect [119, 120, 1499, 1500].map(minute => zone.offset_at(minute)) == [0, 60, 60, 0]
}

test "a change has to follow the one before, and come before the end" {
  var zone = ten_days()
  expect zone.add_change(120, 60)
  expect not zone.add_change(each(100, 180, 14_400), 0)
  expect not zone.add_change(14_390, 120)
  expect zone.stretches.size == 2
}

test "a change can't set the clock back to before the zone's first reading" {
  var zone = ten_days()
  expect not zone.add_change(59, -60)
  expect zone.add_change(60, -60)
}

test "a zone knows its clock up to the same reading after a change" {
  var zone = ten_days()
  expect zone.add_change(120, 60)
  expect zone.knows(Span { start: 0, end: 14_340 })
  expect not zone.knows(Span { start: 0, end: 14_341 })
  expect not zone.knows(Span { start: -1, end: 10 })
}

test "a day starts once, even if its midnight is skipped or repeated" {
  var zone = ten_days()
  expect zone.add_change(1440, 60)   // On day 1, 00:00 becomes 01:00.
  expect zone.add_change(2940, 0)    // On day 2, 01:00 becomes 00:00.
  expect zone.add_change(4320, -60)  // As day 3 would start, 00:00 becomes 23:00.
  expect zone.start_of_day(1) == 1440
  expect zone.start_of_day(2) == 2820
  expect zone.start_of_day(3) == 4380
  expect zone.start_of_day(each(-1, 10)) is none
}

test "the furthest reading waits for a clock that has gone back, and goes on outside the table" {
  var zone = ten_days()
  expect zone.add_change(120, -60)
  expect [-5, 119, 120, 179, 180, 20_000].map(minute => zone.furthest(minute))
    == [-5, 119, 119, 119, 120, 19_940]
}

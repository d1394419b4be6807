import random
import time
import ./clock_table
import ./roster_reader
import ./samples { dates, file, in_utc, roster_of }
import ./worlds { random_world }

// A column is an hour, and a strip runs from midnight. The report is for `date` alone.
fn duty_in(zone: Str, date: Str, strips: Str) -> Duty {
  clients = "client A Acme in London\n    0 1\nclient B Bo in London\n    0 1"
  roster = roster_of("{clients}\nassistant Jo in {zone}\n    0     6     12    18\n{strips}")
  period = Period.of(roster, dates(date, date), 11 * 60)
  Duty.of(Timeline(roster.assistants[0], period.window), period)
}

fn minutes_worked(duty: Duty) -> Int { duty.worked.count_in(duty.timeline.window) }

test "a bar that runs off Sunday and onto Monday is one shift, whatever is in it" {
  duty = duty_in("London", "2027-03-08", "Mon ~BB\nSun ......................AA")
  expect in_utc(duty.shifts.runs) == ["03-07 22:00 to 03-08 03:00"]
  expect minutes_worked(duty) == 240
}

test "time off ends a shift" {
  expect in_utc(duty_in("London", "2027-03-08", "Mon AA.A").shifts.runs)
    == ["03-08 00:00 to 03-08 02:00", "03-08 03:00 to 03-08 04:00"]
}

test "a night is as long as it really is when the clock changes" {
  night = "Sat ......................AA\nSun AAAAAA"
  expect minutes_worked(duty_in("New_York", "2027-03-07", night)) == 8 * 60
  expect minutes_worked(duty_in("New_York", "2027-03-14", night)) == 7 * 60
  expect minutes_worked(duty_in("New_York", "2027-11-07", night)) == 9 * 60
  expect duty_in("New_York", each("2027-03-14", "2027-11-07"), night).shifts.runs.size == 1
}

// A column is half an hour from 22:00 on Saturday. At 06:00 UTC, 02:00 becomes 01:00.
fn long_night(strip: Str) -> Duty {
  acme = "client A Acme in London\n    0 1"
  roster = roster_of("{acme}\nassistant Jo in New_York\n    22  0   2\nSat {strip}")
  period = Period.of(roster, dates("2027-11-07", "2027-11-07"), 11 * 60)
  Duty.of(Timeline(roster.assistants[0], period.window), period)
}

test "a bar that ends partway through a repeated hour is one shift, and is counted once" {
  duty = long_night("AAAAAAA")
  expect in_utc(duty.shifts.runs) == ["11-07 02:00 to 11-07 05:30"]
  expect minutes_worked(duty) == 210
  expect duty.short_rests == []
}

test "a bar that starts partway through a repeated hour is one shift" {
  duty = long_night(".......AAA")
  expect in_utc(duty.shifts.runs) == ["11-07 05:30 to 11-07 08:00"]
  expect duty.short_rests == []
}

test "a break in a repeated hour happens once" {
  duty = long_night("AAAAAA~AA")
  expect in_utc(duty.shifts.runs) == ["11-07 02:00 to 11-07 07:30"]
  expect in_utc(duty.worked.runs) == ["11-07 02:00 to 11-07 05:00", "11-07 05:30 to 11-07 07:30"]
}

test "one bar is never two shifts, whatever the clock does" (seed: u64) {
  world = random_world(seed)
  clocks = clock_table.parse(file(world.table_text()))
  var rng = random.new(seed)
  for clock in world.clocks {
    for (minute, _) in clock.changes {
      // A column is a quarter hour, and the change is about six hours into the strip.
      start = Moment.from_seconds((clock.local(minute) / 60 - 6) * 3600)
      hour = time.time_of_day(start).hour
      hours = [0, 6, 12].map(later => "{(hour + later) % 24}".pad_end(24)).join("")
      strip = ".".repeat(rng.below(36)) + "A".repeat(1 + rng.below(36))
      drawing = "{" ".repeat(11)}{hours}\n{time.date(start)} {strip}"
      people = "client A Acme in Home\n    0 1\nassistant Jo in {clock.name}\n{drawing}"
      agency = roster_reader.parse([file("agency Home\n{people}")], clocks)
      period = Period.of(agency, dates("2027-03-09", "2027-03-26"), 11 * 60)
      duty = Duty.of(Timeline(agency.assistants[0], period.window), period)
      expect duty.shifts.runs.size <= 1 and duty.short_rests == []
    }
  }
}

test "a short rest is found between Sunday and Monday, though it began before the report" {
  duty = duty_in("Manila", "2027-03-08", "Sun ....................AA\nMon ......BB")
  expect in_utc(duty.short_rests) == ["03-07 14:00 to 03-07 22:00"]
}

test "a break isn't a rest, and doesn't lengthen one" {
  expect duty_in("Manila", "2027-03-08", "Mon AA~~AA").short_rests == []
  expect duty_in("Manila", "2027-03-08", "Mon A~..........A").short_rests.size == 1
}

test "a skipped hour can make a rest too short" {
  strips = "Sat ...................A\nSun .......A"
  expect duty_in("New_York", "2027-03-07", strips).short_rests == []
  expect in_utc(duty_in("New_York", "2027-03-14", strips).short_rests)
    == ["03-14 01:00 to 03-14 11:00"]
}

const next_drawing = "\nhours\n    0     6     12    18\n"

test "shifts and rests are the person's, whichever drawings they come from" {
  duty = duty_in("London", "2027-03-08", "Mon AA{next_drawing}Mon .AAB{next_drawing}Mon ......B")
  expect in_utc(duty.shifts.runs) == ["03-08 00:00 to 03-08 04:00", "03-08 06:00 to 03-08 07:00"]
  expect in_utc(duty.short_rests) == ["03-08 04:00 to 03-08 06:00"]
  expect minutes_worked(duty) == 5 * 60
}

test "a clash is worked once, even if a break is part of it" {
  duty = duty_in("London", "2027-03-08", "Mon AA~~{next_drawing}Mon B~A~")
  expect in_utc(duty.shifts.runs) == ["03-08 00:00 to 03-08 04:00"]
  expect minutes_worked(duty) == 3 * 60
}

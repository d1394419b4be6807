// Dates and times as a clock shows them.
//
// A *reading* is what a clock shows, as a number of minutes from 1970-01-01 00:00 on that clock.
// Every day has 1,440 readings, though a clock may show one twice or not at all. A *day* is a
// number of days from 1970-01-01.
import time

pub const minutes_per_day = 1440
pub const weekday_names: [Str; 7] = ["Mon", "Tue", "Wed", "Thu", "Fri", "Sat", "Sun"]

pub fn day_of(reading: Int) -> Int { reading.floor_div(minutes_per_day) }

pub fn midnight(day: Int) -> Int { day * minutes_per_day }

// The days from `first` to `last`, including both.
pub data Days { first: Int, last: Int } where first <= last

// Returns none if `last` is before `first`.
pub fn Days.from_to(first: Int, last: Int) -> Days? {
  if first <= last { Days { first, last } } else { none }
}

// The days from `from` to `to`, including both. Unlike `Days`, it may have no limit at either end.
pub data OpenDays { from: Int? = none, to: Int? = none }

pub fn OpenDays.has(self, day: Int) -> Bool { (@from else day) <= day <= (@to else day) }

// Monday is 0. 1970-01-01 was a Thursday.
pub fn weekday(day: Int) -> Int { (day + 3).floor_mod(7) }

// Reads a date such as 2027-03-14.
pub fn parse_day(text: Str) -> Int? { (try time.Date.parse(text)).day_number() }

// Reads a time such as 02:30, as minutes from midnight.
pub fn parse_time(text: Str) -> Int? {
  if text.size != "HH:MM".size { return none }
  parsed = try time.TimeOfDay.parse(text)
  parsed.hour * 60 + parsed.minute
}

// How many minutes a clock is ahead of UTC. It's always less than a day.
pub type Offset = Int where -1440 < it < 1440

// Reads an offset from UTC such as -03:30.
pub fn parse_offset(text: Str) -> Offset? {
  if text.strip_prefix("-") is some(behind) { return -(try parse_time(behind)) }
  try parse_time(try text.strip_prefix("+"))
}

pub fn date_text(day: Int) -> Text { "{time.Date.from_day_number(day)}" }

// As in "Sun 2027-03-14".
pub fn day_text(day: Int) -> Text { "{weekday_names[weekday(day)]} {date_text(day)}" }

pub fn time_text(minutes: Int) -> Text {
  "{(minutes / 60).zero_pad(2)}:{(minutes % 60).zero_pad(2)}"
}

pub fn offset_text(offset: Int) -> Text {
  if offset < 0 { "-{time_text(-offset)}" } else { "+{time_text(offset)}" }
}

// As in "Sun 2027-03-14 02:30".
pub fn reading_text(reading: Int) -> Text {
  "{day_text(day_of(reading))} {time_text(reading.floor_mod(minutes_per_day))}"
}

test parse_offset {
  "+08:00"    => 480
  "-03:30"    => -210
  "+23:59"    => 1439
  "08:00"     => none
  "+8"        => none
  "+24:00"    => none
  "+08:00:30" => none
}

test offset_text {
  345 => "+05:45"
  -30 => "-00:30"
  0   => "+00:00"
}

test reading_text {
  -1         => "Wed 1969-12-31 23:59"
  30_083_190 => "Sun 2027-03-14 02:30"
}

test "weekdays agree with the standard library" (date: time.Date) {
  expect weekday(date.day_number()) + 1 == date.weekday()
}

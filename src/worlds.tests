// Made-up rosters and clock changes, for model.tests. This shares no code with the program.
import random
import time
import ./samples { utc }

// Everything here happens on a quarter hour, so the model takes that as its tick.
pub const tick = 15

// Each change is a minute and the new offset.
pub data WallClock { name: Text, first_offset: Int, changes: List<(Int, Int)> }

// One drawing. `from` and `to` are days of March, `strips` are by their labels, and `spacing` is
// how many columns there are in six hours.
pub data Sheet {
  clock: WallClock,
  from: Int?,
  to: Int?,
  first_hour: Int,
  spacing: Int,
  strips: Map<Text, Text>,
}

// `leave` has first and last days of March. `away` has the ticks that it takes, once `take_leave`
// has worked them out.
pub data Someone {
  name: Text,
  clock: WallClock,
  sheets: List<Sheet>,
  leave: List<(Int, Int)> = [],
  away: Set<Int> = Set(),
}

// The agency has the first clock. `drawn`, and the report's `first` and `last`, are days of March.
pub data World {
  clocks: List<WallClock>,
  clients: List<Someone>,
  assistants: List<Someone>,
  drawn: Int?,
  first: Int,
  last: Int,
}

pub fn march(day: Int) -> Text { "2027-03-{day.zero_pad(2)}" }

pub const day_names: [Str; 7] = ["Mon", "Tue", "Wed", "Thu", "Fri", "Sat", "Sun"]

fn random_clock(edit rng: random.Rng, name: Str) -> WallClock {
  first_offset = (rng.below(97) - 48) * tick
  var changes = List<(Int, Int)>(), minute = utc("2027-03-11 00:00"), offset = first_offset
  for _ in 0..rng.below(4) {
    minute += (1 + rng.below([8, 160, 400][rng.below(3)])) * tick
    offset += [-120, -60, -30, 30, 60, 120][rng.below(6)]
    changes.push((minute, offset))
  }

  WallClock { name, first_offset, changes }
}

fn random_sheet(edit rng: random.Rng, clock: WallClock, marks: Str) -> Sheet {
  spacing = [3, 6, 12, 24][rng.below(4)]
  var strips = Map<Text, Text>()
  for label in ["Thu", "Fri", "Sat", "Sun", "Mon", "Tue", "2027-03-14"] {
    if rng.below(4) == 0 { continue }
    var strip = ""
    for _ in 0..rng.below(8) {
      strip.add("{Char(marks[rng.below(marks.size)])}".repeat(1 + rng.below(2 * spacing)))
    }

    strips[label] = strip.first_bytes(4 * spacing)
  }

  Sheet { clock, from: none, to: none, first_hour: rng.below(24), spacing, strips }
}

fn Sheet.add_random_dates(edit self, edit rng: random.Rng) {
  if rng.below(2) == 0 { @from = 10 + rng.below(8) }
  if rng.below(3) == 0 { @to = (@from else 11) + rng.below(5) }
  if not @has_date("2027-03-14") { _ = @strips.swap_remove("2027-03-14") }
}

fn Sheet.has_date(self, date: Str) -> Bool {
  not (@from is some(from) and date < march(from)) and not (@to is some(to) and date > march(to))
}

// Only assistants have breaks, and only their drawings may be on other clocks.
fn random_someone(
  edit rng: random.Rng,
  name: Str,
  clocks: [WallClock],
  marks: Str,
  has_hours: Bool,
) -> Someone {
  own = clocks[rng.below(clocks.size)]
  if not has_hours {
    return Someone { name, clock: own, sheets: [random_sheet(edit rng, own, marks)] }
  }

  var sheets = List<Sheet>()
  for _ in 0..=rng.below(3) {
    clock = if marks.has('~') { clocks[rng.below(clocks.size)] } else { own }
    var sheet = random_sheet(edit rng, clock, marks)
    sheet.add_random_dates(edit rng)
    sheets.push(sheet)
  }

  Someone { name, clock: own, sheets }
}

fn random_leave(edit rng: random.Rng) -> (Int, Int) {
  first = 10 + rng.below(8)
  (first, first + [0, 0, 1, 2][rng.below(4)])
}

pub fn random_world(seed: u64) -> World {
  var rng = random.new(seed)
  clocks = ["Home", "East", "West"].map(name => random_clock(edit rng, name))
  has_hours = rng.below(3) != 0
  clients = [("Acme", "A."), ("Bo", "B.")].map(
    ((name, marks)) => random_someone(edit rng, name, clocks, marks, has_hours)
  )
  var assistants =
    List.filled_by(3, number => random_someone(edit rng, "No{number}", clocks, "AAB~..", has_hours))
  drawn = if rng.below(3) == 0 { none } else { 9 + rng.below(12) }
  first = 12 + rng.below(4)
  last = first + rng.below(3)
  if rng.below(2) == 0 {
    for edit assistant in assistants {
      assistant.leave = List.filled_by(rng.below(3), _ => random_leave(edit rng))
    }
  }

  World { clocks, clients, assistants, drawn, first, last }
}

pub fn signed(offset: Int) -> Text {
  sign = if offset < 0 { "-" } else { "+" }
  "{sign}{(offset.abs() / 60).zero_pad(2)}:{(offset.abs() % 60).zero_pad(2)}"
}

pub fn World.table_text(self) -> Text {
  var text = "dates 2027-03-01 to 2027-03-31\n"
  for clock in @clocks {
    text.add("zone {clock.name} {signed(clock.first_offset)}\n")
    for (minute, offset) in clock.changes {
      old_clock = time.format(Moment.from_seconds((minute + clock.offset(minute - 1)) * 60))
      text.add("{old_clock[..10]} {old_clock[11..16]} {signed(offset)}\n")
    }
  }

  text
}

// Both have no `to`, this one starts first, and they have a client in common.
fn Sheet.needs_a_to(self, other: Sheet) -> Bool {
  @to is none
    and other.to is none
    and (@from else 0) < (other.from else 0)
    and "AB".bytes.any(
      letter => [self, other].all(sheet => sheet.strips.any((_, strip) => strip.has(letter)))
    )
}

// This is written where an assistant's drawing needs a `to`. The model takes it to mean no end.
pub const far_end = " to 2099-12-31"

fn Someone.text(self, heading: Str) -> Text {
  var text = "{heading} {@name} in {@clock.name}\n"
  for at, sheet in @sheets {
    var line = "hours"
    if sheet.from is some(day) { line.add(" from {march(day)}") }
    if sheet.to is some(day) { line.add(" to {march(day)}") }
    if heading == "assistant" and @sheets.any(other => sheet.needs_a_to(other)) {
      line.add(far_end)
    }

    if sheet.clock != @clock { line.add(" in {sheet.clock.name}") }
    if at > 0 or line != "hours" { text.add("{line}\n") }
    text.add(sheet.text())
  }

  for (first, last) in @leave {
    text.add("leave {march(first)}")
    text.add(if first == last { "\n" } else { " to {march(last)}\n" })
  }

  text
}

fn Sheet.text(self) -> Text {
  var text = " ".repeat(11)
  for step in 0..4 {
    text.add("{(@first_hour + 6 * step) % 24}".pad_end(@spacing))
  }

  for label, strip in @strips { text.add("\n{label.pad_end(11)}{strip}") }
  text + "\n"
}

pub fn World.roster_text(self) -> Text {
  var text = "agency Home\n" + @clients[0].text("client A") + @clients[1].text("client B")
  for assistant in @assistants { text.add(assistant.text("assistant")) }
  if @drawn is some(day) { text.add("drawn {march(day)}\n") }
  text
}

pub fn WallClock.offset(self, minute: Int) -> Int {
  @changes.last_where(change => change.0 <= minute).map(change => change.1) else @first_offset
}

pub fn WallClock.local(self, minute: Int) -> Int { minute + @offset(minute) }

// Returns whether the clock, at some other offset, also shows this minute's time.
pub fn WallClock.shows_twice(self, minute: Int) -> Bool {
  offsets = [@first_offset] + @changes.map(change => change.1)
  offsets.any(other => other != @offset(minute) and @offset(@local(minute) - other) == other)
}

// Returns the first minute at which the clock has reached a day of March.
pub fn WallClock.start_of(self, day: Int) -> Int { @first_reaches(utc("{march(day)} 00:00")) }

fn WallClock.first_reaches(self, local: Int) -> Int {
  var minute = local - 1440
  while @local(minute) < local { minute += tick }
  minute
}

// Returns the character that's drawn under a local time.
fn Sheet.under(self, local: Int) -> u8 {
  from_start = local - @first_hour * 60
  date = time.date(Moment.from_seconds(from_start * 60))
  if not @has_date("{date}") { return '.' }
  strip = @strips.get("{date}") else @strips.get(day_names[date.weekday() - 1]) else return '.'
  strip.get(from_start % 1440 * @spacing / 360) else '.'
}

// A client needs whatever any of their drawings has under the time that their clock shows.
pub fn Someone.at(self, minute: Int) -> u8 {
  @sheets.map(sheet => sheet.under(@clock.local(minute))).first_where(mark => mark != '.') else '.'
}

// Goes through the month, and decides as each shift starts whether the assistant is away for it.
// That holds for the tick that it ends on too, in case the clock skips the last of what's drawn.
pub fn Someone.take_leave(edit self) {
  if @leave.is_empty() { return }
  var is_away = false, was_on_duty = false
  for minute in utc("2027-03-01 00:00")..utc("2027-03-25 00:00") by tick {
    if not was_on_duty {
      date = "{time.date(Moment.from_seconds(@clock.local(minute) * 60))}"
      is_away = @leave.any(((first, last)) => march(first) <= date and date <= march(last))
    }

    if is_away { @away.add(minute) }
    was_on_duty = @sheets.any(sheet => sheet.doing(minute) != '.')
  }
}

// What one of the assistant's drawings has under a local time, if the shifts that they're away for
// hadn't been drawn.
pub fn Someone.left_under(self, sheet: Sheet, local: Int) -> u8 {
  if @away.has(sheet.clock.first_reaches(local)) { '.' } else { sheet.under(local) }
}

// The different marks that an assistant's drawings have, leaving out time off.
pub fn Someone.marks(self, minute: Int) -> List<u8> {
  if @away.has(minute) { return [] }
  drawn = @sheets.map(sheet => sheet.doing(minute))
  "AB~".bytes.filter(mark => drawn.has(mark))
}

// A clash is `!`.
pub fn Someone.doing(self, minute: Int) -> u8 {
  match @marks(minute) {
    [] => '.'
    [mark] => mark
    else => '!'
  }
}

// A drawing calls for what's under the latest time that its clock has shown so far.
fn Sheet.doing(self, minute: Int) -> u8 {
  var latest = @clock.local(minute)
  for (changed, _) in @clock.changes {
    if changed <= minute { latest = max(latest, @clock.local(changed - 1)) }
  }

  @under(latest)
}

// Makes up rosters and clock changes, and compares every length that the report prints with a slow
// count. The count is written from the rules, and shares no code with the program.
import random
import time
import ./clock_table
import ./findings { Findings }
import ./period { Period }
import ./report
import ./roster
import ./samples { dates, file, utc }

// Everything here happens on a quarter hour, so the model takes that as its tick.
const tick = 15

// Each change is a minute and the new offset.
data WallClock { name: Text, first_offset: Int, changes: List<(Int, Int)> }

// `strips` are by their labels, and `spacing` is how many columns there are in six hours.
data Sheet { clock: WallClock, first_hour: Int, spacing: Int, strips: Map<Text, Text> }

data World { clocks: List<WallClock>, clients: List<Sheet>, assistants: List<Sheet> }

const day_names: [Str; 7] = ["Mon", "Tue", "Wed", "Thu", "Fri", "Sat", "Sun"]

fn random_clock(edit rng: random.Rng, name: Str) -> WallClock {
  first_offset = (rng.below(97) - 48) * tick
  var changes = List<(Int, Int)>(), minute = utc("2027-03-12 00:00"), offset = first_offset
  for _ in 0..rng.below(4) {
    minute += (1 + rng.below(160)) * tick
    offset += [-120, -60, -30, 30, 60, 120][rng.below(6)]
    changes.push((minute, offset))
  }

  WallClock { name, first_offset, changes }
}

fn random_sheet(edit rng: random.Rng, clocks: [WallClock], marks: Str) -> Sheet {
  spacing = [3, 6, 12, 24][rng.below(4)]
  var strips = Map<Text, Text>()
  for label in ["Thu", "Fri", "Sat", "Sun", "Mon", "Tue", "2027-03-14"] {
    if rng.below(4) == 0 { continue }
    var strip = ""
    for _ in 0..rng.below(8) {
      strip.add("{Char(marks[rng.below(marks.size)])}".repeat(1 + rng.below(2 * spacing)))
    }

    strips[label] = strip.first_bytes(4 * spacing)
  }

  Sheet { clock: clocks[rng.below(clocks.size)], first_hour: rng.below(24), spacing, strips }
}

fn random_world(seed: u64) -> World {
  var rng = random.new(seed)
  clocks = ["Home", "East", "West"].map(name => random_clock(edit rng, name))
  clients = ["A.", "B."].map(marks => random_sheet(edit rng, clocks, marks))
  assistants = List.filled_by(3, _ => random_sheet(edit rng, clocks, "AAB~.."))
  World { clocks, clients, assistants }
}

fn signed(offset: Int) -> Text {
  sign = if offset < 0 { "-" } else { "+" }
  "{sign}{(offset.abs() / 60).zero_pad(2)}:{(offset.abs() % 60).zero_pad(2)}"
}

fn World.table_text(self) -> Text {
  var text = "dates 2027-03-01 to 2027-03-31\n"
  for clock in @clocks {
    text.add("zone {clock.name} {signed(clock.first_offset)}\n")
    for (minute, offset) in clock.changes {
      old_clock = time.format(Moment.from_seconds((minute + clock.offset(minute - 1)) * 60))
      text.add("{old_clock[..10]} {old_clock[11..16]} {signed(offset)}\n")
    }
  }

  text
}

fn Sheet.text(self, heading: Str) -> Text {
  var text = "{heading} in {@clock.name}\n{" ".repeat(11)}"
  for step in 0..4 {
    text.add("{(@first_hour + 6 * step) % 24}".pad_end(@spacing))
  }

  for label, strip in @strips { text.add("\n{label.pad_end(11)}{strip}") }
  text + "\n"
}

fn World.roster_text(self) -> Text {
  var text = "agency Home\n" + @clients[0].text("client A Acme") + @clients[1].text("client B Bo")
  for number, sheet in @assistants { text.add(sheet.text("assistant No{number}")) }
  text
}

fn WallClock.offset(self, minute: Int) -> Int {
  @changes.last_where(change => change.0 <= minute).map(change => change.1) else @first_offset
}

// Returns the first minute at which the clock has reached a date.
fn WallClock.start_of(self, date: Str) -> Int {
  midnight = utc("{date} 00:00")
  var minute = midnight - 1440
  while minute + @offset(minute) < midnight { minute += tick }
  minute
}

// Returns the character that's drawn under a local time.
fn Sheet.under(self, local: Int) -> u8 {
  from_start = local - @first_hour * 60
  date = time.date(Moment.from_seconds(from_start * 60))
  strip = @strips.get("{date}") else @strips.get(day_names[date.weekday() - 1]) else return '.'
  strip.get(from_start % 1440 * @spacing / 360) else '.'
}

fn Sheet.at(self, minute: Int) -> u8 { @under(minute + @clock.offset(minute)) }

// Returns the ticks of each unbroken run for which `holds` is true.
fn runs_where(start: Int, end: Int, holds: fn(Int) -> Bool) -> List<List<Int>> {
  var runs = List<List<Int>>()
  for minute in start..end by tick {
    if not holds(minute) { continue }
    if minute == start or not holds(minute - tick) { runs.push([]) }
    runs[runs.size - 1].push(minute)
  }

  runs
}

// Returns the lengths in each row of a section of the report, as ticks.
fn printed(text: Str, heading: Str) -> List<List<Int>> {
  section = text.split_text("\n\n").first_where(part => part.starts_with(heading))
    else panic("the report has every section")
  lines = section.lines()
  lines[min(2, lines.size)..].map(line => line.words().filter_map(word => parse_ticks(word)))
}

fn parse_ticks(word: Str) -> Int? {
  (hours, rest) = word.cut('h')
  ((try hours.to_int()) * 60 + (try (try rest).to_int())) / tick
}

fn check_clients(world: World, start: Int, end: Int, text: Str) {
  var gaps = List<List<Int>>(), totals = List<List<Int>>()
  ticks = List.filled_by((end - start) / tick, at => start + at * tick)
  for at, client in world.clients {
    letter = "AB"[at]
    staffed =
      Set.of(ticks.filter(minute => world.assistants.any(sheet => sheet.at(minute) == letter)))
    needed = Set.of(ticks.filter(minute => client.at(minute) == letter))
    for gap in runs_where(start, end, minute => needed.has(minute) and not staffed.has(minute)) {
      due_to_clocks = gap.count(minute => {
        unchanged = minute + client.clock.offset(minute) - client.clock.offset(start)
        world.assistants.any(sheet => sheet.under(unchanged + sheet.clock.offset(start)) == letter)
      })

      gaps.push([gap.size, due_to_clocks])
    }

    covered = needed.intersection(staffed).size
    totals.push([needed.size, covered, needed.size - covered, staffed.size - covered])
  }

  // The report has its gaps in order of time, and the model has them by client.
  expect printed(text, "Uncovered periods").sorted() == gaps.sorted()
  expect printed(text, "Clients' totals") == totals
}

fn check_assistants(world: World, start: Int, end: Int, least_rest: Int, text: Str) {
  var shifts = List<List<Int>>(), rests = List<List<Int>>(), totals = List<List<Int>>()
  for sheet in world.assistants {
    var total = 0
    for shift in runs_where(start, end, minute => sheet.at(minute) != '.') {
      breaks = shift.count(minute => sheet.at(minute) == '~')
      shifts.push([shift.size - breaks, breaks])
      total += shift.size - breaks

      var rested = 0
      while rested < least_rest and sheet.at(shift[0] - rested - tick) == '.' { rested += tick }
      if 0 < rested < least_rest { rests.push([rested / tick]) }
    }

    totals.push([total])
  }

  expect printed(text, "Shifts") == shifts
  expect printed(text, "Rests under") == rests
  expect printed(text, "Assistants' totals") == totals
}

type Hours = Int where 0 <= it <= 40

test "the report agrees with counting each quarter hour" (seed: u64, least_rest: Hours) {
  set_time_limit(120s)
  world = random_world(seed)
  agency = roster.parse([file(world.roster_text())], clock_table.parse(file(world.table_text())))
  period = Period.of(agency, dates("2027-03-13", "2027-03-15"), least_rest * 60)
  text = report.everything(Findings.of(agency, period))

  start = world.clocks[0].start_of("2027-03-13")
  end = world.clocks[0].start_of("2027-03-16")
  check_clients(world, start, end, text)
  check_assistants(world, start, end, least_rest * 60, text)
}

// Writes out the report for made-up rosters and clocks, a quarter hour at a time, and compares the
// program's with it. It's written from the rules, and shares no code with the program.
import random
import time
import ./clock_table
import ./findings { Findings }
import ./leave
import ./period { Period }
import ./report
import ./roster_reader
import ./samples { dates, file, utc }
import ./worlds { WallClock, World, day_names, march, random_world, signed, tick }

// The report's dates are the minutes from `start` up to `end`. A shift or a gap is followed beyond
// them, as far as `earliest` and `latest`. The strips were drawn for the clocks at the minute
// `drawn`.
pub data Model {
  world: World,
  least_rest: Int,
  start: Int,
  end: Int,
  earliest: Int,
  latest: Int,
  drawn: Int,
}

pub fn Model.new(take world: World, least_rest: Int) -> Model {
  for edit assistant in world.assistants { assistant.take_leave() }
  start = world.clocks[0].start_of(world.first)
  end = world.clocks[0].start_of(world.last + 1)
  drawn = world.clocks[0].start_of(world.drawn else world.first)
  earliest = start - max(least_rest, 1440)
  Model { world, least_rest, start, end, earliest, latest: end + 1440, drawn }
}

fn Model.agency(self) -> WallClock { @world.clocks[0] }

// An unbroken run of minutes.
data Run { start: Int, end: Int }

fn Run.ticks(self) -> List<Int> {
  List.filled_by((@end - @start) / tick, at => @start + at * tick)
}

// Returns each run for which `holds` is true, and that has a minute in the report's dates.
fn Model.runs_where(self, holds: fn(Int) -> Bool) -> List<Run> {
  var runs = List<Run>()
  for minute in @earliest..@latest by tick {
    if not holds(minute) { continue }
    if runs.last()?.end != minute { runs.push(Run { start: minute, end: minute }) }
    runs[runs.size - 1].end += tick
  }

  runs.filter(run => @start < run.end and run.start < @end)
}

// Returns for how long `holds` is true, during the part of `run` that's in the report's dates.
fn Model.counted(self, run: Run, holds: fn(Int) -> Bool) -> Text {
  length(tick * run.ticks().count(minute => @start <= minute < @end and holds(minute)))
}

fn Model.total(self, holds: fn(Int) -> Bool) -> Text {
  @counted(Run { start: @start, end: @end }, holds)
}

fn Model.edge_note(self, run: Run) -> Text {
  if run.start < @start or run.end > @end { "(in these dates)" } else { "" }
}

fn length(minutes: Int) -> Text { "{minutes / 60}h{(minutes % 60).zero_pad(2)}" }

fn hours(minutes: Int) -> Text { "{(minutes / 60).zero_pad(2)}:{(minutes % 60).zero_pad(2)}" }

// As in "Sun 2027-03-14".
fn day_of(local: Int) -> Text {
  date = time.date(Moment.from_seconds(local * 60))
  "{day_names[date.weekday() - 1]} {date}"
}

fn day_and_time(local: Int) -> Text { "{day_of(local)} {hours(local % 1440)}" }

// Writes a run as it is on one clock.
fn Model.times(self, clock: WallClock, run: Run) -> Text {
  last = run.end - tick
  var start = day_and_time(clock.local(run.start))
  var end = hours(clock.local(last) % 1440 + tick)
  match clock.local(last) / 1440 - clock.local(run.start) / 1440 {
    0 => {}
    1 => end = "{day_of(clock.local(last))[..3]} {end}"
    else => end = "{day_of(clock.local(last))} {end}"
  }

  changes = run.ticks().any(minute => clock.offset(minute) != clock.offset(run.start))
  if changes or clock.shows_twice(run.start) or clock.shows_twice(last) {
    start.add(" ({signed(clock.offset(run.start))})")
    end.add(" ({signed(clock.offset(last))})")
  }

  if run.start == @earliest { start.add(" or earlier") }
  if run.end == @latest { end.add(" or later") }
  "{start} to {end}"
}

fn section(name: Str, headings: List<Text>, rows: List<List<Text>>) -> Text {
  if rows.is_empty() { return "{name}: none\n" }
  lines = [headings] + rows
  var text = "{name}\n"
  for cells in lines {
    var line = ""
    for column, cell in cells {
      width = lines.filter_map(other => (try other.get(column)).size).max() else 0
      line.add("  {cell.pad_end(width)}")
    }

    text.add("{line.trim_end()}\n")
  }

  text
}

fn Model.title(self) -> Text {
  days = [@world.first, @world.last].map(day => day_of(utc("{march(day)} 00:00")))
  "{days.join(" to ")} in Home\n"
}

fn Model.changes(self) -> Text {
  var clocks: List<WallClock> = [@agency()]
  for someone in @world.clients + @world.assistants {
    clocks.push_unique(someone.clock)
    for sheet in someone.sheets { clocks.push_unique(sheet.clock) }
  }

  var rows = List<List<Text>>()
  for minute in min(@start, @drawn)..=max(@end - tick, @drawn) by tick {
    for clock in clocks {
      before = clock.offset(minute - tick)
      after = clock.offset(minute)
      if after == before { continue }
      change: Text = if after > before {
        "forward {length(after - before)}"
      } else {
        "back {length(before - after)}"
      }

      rows.push([
        clock.name,
        day_and_time(@agency().local(minute)),
        day_and_time(minute + before),
        "{change}, to {signed(after)}",
      ])
    }
  }

  section("Clock changes", ["zone", "agency's time", "old clock", "change"], rows)
}

fn Model.gaps(self) -> Text {
  var rows = List<(Int, List<Text>)>()
  for at, client in @world.clients {
    letter = "AB"[at]
    gaps = @runs_where(minute => client.at(minute) == letter and not @is_staffed(letter, minute))
    for gap in gaps {
      due_to_clocks = @counted(gap, minute => @is_due_to_clocks(letter, client.clock, minute))
      cells: List<Text> = [
        client.name,
        @times(@agency(), gap),
        @times(client.clock, gap),
        @counted(gap, _ => true),
        due_to_clocks,
        @edge_note(gap),
      ]
      rows.push((gap.start, cells))
    }
  }

  headings: List<Text> = ["client", "agency's time", "client's time", "length", "due to clocks"]
  section("Uncovered periods", headings, rows.sorted_by(row => row.0).map(row => row.1))
}

// Some drawing would cover the client's local time, with no clash, had every clock stayed as on
// that drawing's date.
fn Model.is_due_to_clocks(self, letter: u8, clock: WallClock, minute: Int) -> Bool {
  drawn = @world.drawn else @world.first
  for assistant in @world.assistants {
    for at, sheet in assistant.sheets {
      then = @agency().start_of(max(drawn, sheet.from else drawn))
      unchanged = clock.local(minute) - clock.offset(then)
      marks = assistant.sheets.map(
        each => assistant.left_under(each, unchanged + each.clock.offset(then))
      )
      if marks[at] == letter and marks.all(mark => mark == letter or mark == '.') { return true }
    }
  }

  false
}

fn Model.is_staffed(self, letter: u8, minute: Int) -> Bool {
  @world.assistants.any(assistant => assistant.doing(minute) == letter)
}

fn Model.rests(self) -> Text {
  var rows = List<List<Text>>()
  for assistant in @world.assistants {
    for minute in @start..@end by tick {
      if assistant.doing(minute) == '.' { continue }
      var rested = 0
      while rested < @least_rest and assistant.doing(minute - rested - tick) == '.' {
        rested += tick
      }

      if 0 < rested < @least_rest {
        rest = Run { start: minute - rested, end: minute }
        rows.push([assistant.name, @times(@agency(), rest), length(rested)])
      }
    }
  }

  section("Rests under {length(@least_rest)}", ["assistant", "agency's time", "length"], rows)
}

fn Model.clashes(self) -> Text {
  var rows = List<(Int, List<Text>)>()
  for assistant in @world.assistants {
    for marks in ["AB", "A~", "B~", "AB~"] {
      between = marks.bytes.map(mark => match mark {
        'A' => "Acme"
        'B' => "Bo"
        else => "break"
      })

      for clash in @runs_where(minute => assistant.marks(minute) == marks.bytes) {
        cells: List<Text> = [
          assistant.name,
          @times(@agency(), clash),
          between.join(", "),
          @counted(clash, _ => true),
          @edge_note(clash),
        ]
        rows.push((clash.start, cells))
      }
    }
  }

  headings: List<Text> = ["assistant", "agency's time", "between", "length"]
  section("Clashes", headings, rows.sorted_by(row => row.0).map(row => row.1))
}

fn Model.has_clashes(self) -> Bool {
  Run { start: @start, end: @end }.ticks().any(minute => {
    @world.assistants.any(assistant => assistant.doing(minute) == '!')
  })
}

fn Model.shifts(self) -> Text {
  var rows = List<List<Text>>()
  for assistant in @world.assistants {
    for shift in @runs_where(minute => assistant.doing(minute) != '.') {
      rows.push([
        assistant.name,
        @times(@agency(), shift),
        @counted(shift, minute => assistant.doing(minute) != '~'),
        @counted(shift, minute => assistant.doing(minute) == '~'),
        @edge_note(shift),
      ])
    }
  }

  section("Shifts", ["assistant", "agency's time", "worked", "breaks"], rows)
}

fn Model.clients_totals(self) -> Text {
  var rows = List<List<Text>>()
  for at, client in @world.clients {
    letter = "AB"[at]
    rows.push([
      client.name,
      @total(minute => client.at(minute) == letter),
      @total(minute => client.at(minute) == letter and @is_staffed(letter, minute)),
      @total(minute => client.at(minute) == letter and not @is_staffed(letter, minute)),
      @total(minute => client.at(minute) != letter and @is_staffed(letter, minute)),
    ])
  }

  headings: List<Text> = ["client", "needed", "covered", "uncovered", "staffed but not needed"]
  section("Clients' totals", headings, rows)
}

fn Model.assistants_totals(self) -> Text {
  var rows = List<List<Text>>()
  for assistant in @world.assistants {
    rows.push([assistant.name, @total(minute => assistant.doing(minute) is 'A' | 'B' | '!')])
  }

  section("Assistants' totals", ["assistant", "worked"], rows)
}

const view_ruler = "0   2   4   6   8   10  12  14  16  18  20  22  24"
const view_key = "Key: # covered   ! uncovered   + staffed but not needed   . not needed\n"

fn Model.local_view(self, at: Int) -> Text {
  client = @world.clients[at]
  clock = client.clock
  letter = "AB"[at]
  var view = "{client.name} ({Char(letter)}), on the clock in {clock.name}\n"
  ticks = Run { start: @start, end: @end }.ticks()
  for row in ticks.chunks_by(minute => (clock.local(minute) / 1440, clock.offset(minute))) {
    label = "  {day_of(clock.local(row[0]))} {signed(clock.offset(row[0]))}  "
    if row[0] == @start or label.contains("Mon") {
      view.add("{" ".repeat(label.size)}{view_ruler}\n")
    }

    var line = label
    for column in 0..48 {
      line.push(@symbol(at, row.filter(minute => clock.local(minute) % 1440 / 30 == column)))
    }

    line.add("  {@who_works(letter, clock, row)}")
    view.add("{line.trim_end()}\n")
  }

  view
}

fn Model.symbol(self, at: Int, ticks: [Int]) -> u8 {
  letter = "AB"[at]
  needed = ticks.filter(minute => @world.clients[at].at(minute) == letter)
  if ticks.is_empty() { return ' ' }
  if needed.any(minute => not @is_staffed(letter, minute)) { return '!' }
  if not needed.is_empty() { return '#' }
  if ticks.any(minute => @is_staffed(letter, minute)) { '+' } else { '.' }
}

fn Model.who_works(self, letter: u8, clock: WallClock, row: [Int]) -> Text {
  var entries = Map<Text, Text>()
  for minute in row {
    time = clock.local(minute) % 1440
    for assistant in @world.assistants {
      if assistant.doing(minute) != letter { continue }
      edit entry = entries.get_or_insert(assistant.name, assistant.name)
      if minute == row[0] or assistant.doing(minute - tick) != letter {
        entry.add(" {hours(time)}")
      }

      if minute == row.last() or assistant.doing(minute + tick) != letter {
        entry.add("-{hours(time + tick)}")
      }
    }
  }

  entries.values().join(", ")
}

pub fn Model.problems(self) -> Text {
  tables = [@title(), @changes(), @gaps(), @rests()].join("\n")
  if @has_clashes() { "{tables}\n{@clashes()}" } else { tables }
}

pub fn Model.everything(self) -> Text {
  tables = [@problems(), @shifts(), @clients_totals(), @assistants_totals()].join("\n")
  "{tables}\n{@local_view(0)}\n{@local_view(1)}\n{view_key}"
}

pub fn Model.for_client(self, at: Int) -> Text { "{@local_view(at)}\n{view_key}" }

pub fn Model.has_gaps(self, at: Int) -> Bool {
  letter = "AB"[at]
  Run { start: @start, end: @end }.ticks().any(minute => {
    @world.clients[at].at(minute) == letter and not @is_staffed(letter, minute)
  })
}

pub fn Model.has_problems(self) -> Bool {
  @has_gaps(0) or @has_gaps(1) or @has_clashes() or not @rests().ends_with(": none\n")
}

pub type Hours = Int where 0 <= it <= 40

fn report_on(world: World, least_rest: Hours) -> Text {
  agency =
    roster_reader.parse([file(world.roster_text())], clock_table.parse(file(world.table_text())))
  period = Period.of(agency, dates(march(world.first), march(world.last)), least_rest * 60)
  report.everything(Findings.of(leave.apply(agency, period), period))
}

test "the report agrees with counting each quarter hour" (seed: u64, least_rest: Hours) {
  set_time_limit(120s)
  world = random_world(seed)
  expect report_on(world, least_rest) == Model(world, least_rest * 60).everything()
}

// Two zones' changes at one minute are listed as the roster first names the zones.
fn after_clock_changes(text: Str) -> Text { text.cut_text("Uncovered periods").1 else text }

test "the order of a person's drawings changes nothing" (seed: u64, least_rest: Hours) {
  set_time_limit(120s)
  world = random_world(seed)
  var shuffled = copy world, rng = random.new(seed)
  for edit client in shuffled.clients { rng.shuffle(edit client.sheets) }
  for edit assistant in shuffled.assistants { rng.shuffle(edit assistant.sheets) }
  expect after_clock_changes(report_on(shuffled, least_rest))
    == after_clock_changes(report_on(world, least_rest))
}

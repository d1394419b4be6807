// Makes up rosters and clock changes, and compares every length that the report prints with a slow
// count. The count is written from the rules, and shares no code with the program.
import ./clock_table
import ./findings { Findings }
import ./period { Period }
import ./report
import ./roster
import ./samples { dates, file }
import ./worlds { World, random_world, tick }

// Returns the ticks of each unbroken run for which `holds` is true.
fn runs_where(start: Int, end: Int, holds: fn(Int) -> Bool) -> List<List<Int>> {
  var runs = List<List<Int>>()
  for minute in start..end by tick {
    if not holds(minute) { continue }
    if minute == start or not holds(minute - tick) { runs.push([]) }
    runs[runs.size - 1].push(minute)
  }

  runs
}

// Returns the lengths in each row of a section of the report, as ticks.
fn printed(text: Str, heading: Str) -> List<List<Int>> {
  section = text.split_text("\n\n").first_where(part => part.starts_with(heading))
    else panic("the report has every section")
  lines = section.lines()
  lines[min(2, lines.size)..].map(line => line.words().filter_map(word => parse_ticks(word)))
}

fn parse_ticks(word: Str) -> Int? {
  (hours, rest) = word.cut('h')
  ((try hours.to_int()) * 60 + (try (try rest).to_int())) / tick
}

fn check_clients(world: World, start: Int, end: Int, text: Str) {
  var gaps = List<List<Int>>(), totals = List<List<Int>>()
  ticks = List.filled_by((end - start) / tick, at => start + at * tick)
  for at, client in world.clients {
    letter = "AB"[at]
    staffed =
      Set.of(ticks.filter(minute => world.assistants.any(sheet => sheet.at(minute) == letter)))
    needed = Set.of(ticks.filter(minute => client.at(minute) == letter))
    for gap in runs_where(start, end, minute => needed.has(minute) and not staffed.has(minute)) {
      due_to_clocks = gap.count(minute => {
        unchanged = minute + client.clock.offset(minute) - client.clock.offset(start)
        world.assistants.any(sheet => sheet.under(unchanged + sheet.clock.offset(start)) == letter)
      })

      gaps.push([gap.size, due_to_clocks])
    }

    covered = needed.intersection(staffed).size
    totals.push([needed.size, covered, needed.size - covered, staffed.size - covered])
  }

  // The report has its gaps in order of time, and the model has them by client.
  expect printed(text, "Uncovered periods").sorted() == gaps.sorted()
  expect printed(text, "Clients' totals") == totals
}

fn check_assistants(world: World, start: Int, end: Int, least_rest: Int, text: Str) {
  var shifts = List<List<Int>>(), rests = List<List<Int>>(), totals = List<List<Int>>()
  for sheet in world.assistants {
    var total = 0
    for shift in runs_where(start, end, minute => sheet.at(minute) != '.') {
      breaks = shift.count(minute => sheet.at(minute) == '~')
      shifts.push([shift.size - breaks, breaks])
      total += shift.size - breaks

      var rested = 0
      while rested < least_rest and sheet.at(shift[0] - rested - tick) == '.' { rested += tick }
      if 0 < rested < least_rest { rests.push([rested / tick]) }
    }

    totals.push([total])
  }

  expect printed(text, "Shifts") == shifts
  expect printed(text, "Rests under") == rests
  expect printed(text, "Assistants' totals") == totals
}

type Hours = Int where 0 <= it <= 40

test "the report agrees with counting each quarter hour" (seed: u64, least_rest: Hours) {
  set_time_limit(120s)
  world = random_world(seed)
  agency = roster.parse([file(world.roster_text())], clock_table.parse(file(world.table_text())))
  period = Period.of(agency, dates("2027-03-13", "2027-03-15"), least_rest * 60)
  text = report.everything(Findings.of(agency, period))

  start = world.clocks[0].start_of("2027-03-13")
  end = world.clocks[0].start_of("2027-03-16")
  check_clients(world, start, end, text)
  check_assistants(world, start, end, least_rest * 60, text)
}

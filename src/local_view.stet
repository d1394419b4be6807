// Draws a client's days on their own clock. It says nothing of any other client.
import ./calendar { minutes_per_day }
import ./coverage { Coverage }
import ./findings { Findings }
import ./minutes { Minutes, Span }
import ./zones { Zone }

const column_minutes = 30
const ruler_text = "0   2   4   6   8   10  12  14  16  18  20  22  24"

pub const key = "Key: # covered   ! uncovered   + staffed but not needed   . not needed\n"

// The part of a local day that's spent at one offset. A day with a clock change has two, so a
// repeated hour is drawn in both, and a skipped hour in neither.
data Row { day: Int, offset: Int, span: Span }

// The minutes that one assistant works for the client.
data Worker { name: Text, worked: Minutes }

pub fn text(findings: Findings, coverage: Coverage) -> Text {
  client = coverage.client
  workers = findings.duties
    .map(duty => Worker {
      name: duty.timeline.person.name,
      worked: duty.timeline.marked(:client(client.letter)),
    })
    .filter(worker => not worker.worked.is_empty())

  var view = "{client.person.name} ({client.letter}), on the clock in {client.person.zone.name}\n"
  for at, row in rows(client.person.zone, findings.period.span) {
    label = "  {calendar.day_text(row.day)} {calendar.offset_text(row.offset)}  "
    if at == 0 or calendar.weekday(row.day) == 0 {
      view.add("{" ".repeat(label.size)}{ruler_text}\n")
    }

    line = "{label}{strip(row, coverage)}  {who_works(row, workers)}"
    view.add("{line.trim_end()}\n")
  }

  view
}

fn rows(zone: Zone, report_span: Span) -> List<Row> {
  var found = List<Row>()
  for stretch in zone.stretches_in(report_span) {
    readings = stretch.span.moved_by(stretch.offset)
    for day in calendar.day_of(readings.start)..=calendar.day_of(readings.end - 1) {
      start = max(readings.start, calendar.midnight(day))
      end = min(readings.end, calendar.midnight(day + 1))
      span = Span { start, end }.moved_by(-stretch.offset)
      found.push(Row { day, offset: stretch.offset, span })
    }
  }

  found
}

// Returns the minute at which the row's clock would show 00:00.
fn Row.midnight(self) -> Int { calendar.midnight(@day) - @offset }

fn strip(row: Row, coverage: Coverage) -> Text {
  var symbols = ""
  for elapsed in 0..minutes_per_day by column_minutes {
    column = Span { start: 0, end: column_minutes }.moved_by(row.midnight() + elapsed)
    symbols.push(if column.overlap(row.span) is some(span) { symbol(span, coverage) } else { ' ' })
  }

  symbols
}

fn symbol(span: Span, coverage: Coverage) -> u8 {
  // However short a gap is, it shows.
  claim (result == '!') == any minute in span.start..span.end { coverage.uncovered.has(minute) }

  // A column looks covered only if some of it is needed, and all of that is worked.
  claim (result == '#')
    == ((any minute in span.start..span.end { coverage.needed.has(minute) })
      and every minute in span.start..span.end {
        if coverage.needed.has(minute) { coverage.worked.has(minute) }
      })

  claim (result == '+')
    == ((any minute in span.start..span.end { coverage.worked.has(minute) })
      and every minute in span.start..span.end { not coverage.needed.has(minute) })

  if coverage.uncovered.has_any_of(span) { return '!' }
  if coverage.needed.has_any_of(span) { return '#' }
  if coverage.worked.has_any_of(span) { '+' } else { '.' }
}

// As in "Maria 09:00-12:00 13:00-17:00, Jun 12:00-13:00", in the order that they start.
fn who_works(row: Row, workers: [Worker]) -> Text {
  var entries = List<(Int, Text)>()
  for worker in workers {
    runs = worker.worked.within(row.span).runs
    first = runs.first() else continue
    times = runs.map(run => times_text(run.moved_by(-row.midnight())))
    entries.push((first.start, "{worker.name} {times.join(" ")}"))
  }

  entries.sorted_by(entry => entry.0).map(entry => entry.1).join(", ")
}

fn times_text(times: Span) -> Text {
  "{calendar.time_text(times.start)}-{calendar.time_text(times.end)}"
}

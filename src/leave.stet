// Erases the shifts that start on an assistant's dates of leave from their drawings. The rest of
// the program sees only what's left, so even on clocks that never change, those shifts aren't
// drawn.
import ./calendar { midnight, minutes_per_day }
import ./drawing { Drawing }
import ./minutes { Minutes, Span }
import ./period { Period }
import ./roster { Person, Roster }
import ./source { Mistake }
import ./timeline { Timeline }
import ./zones { Zone }

pub fn apply(take roster: Roster, period: Period) -> Roster {
  if roster.assistants.first_where(each => is_start_unknown(each, period)) is some(assistant) {
    fail Mistake {
      message: "the clock table has to cover the start of {assistant.name}'s shift, which may be on leave",
    }
  }

  for edit assistant in roster.assistants { erase_shifts(edit assistant, period.window) }
  roster
}

// A shift that bears on the report goes back to the start of the table, and so does the person's
// leave. On their own clock, the strips say on which date it started, but on another they don't.
fn is_start_unknown(person: Person, period: Period) -> Bool {
  if person.drawings.all(drawing => drawing.zone == person.zone) { return false }
  var known = person.zone.first_minute()
  for drawing in person.drawings { known = max(known, drawing.zone.first_minute()) }

  // A shift that has ended by this minute can't even make a rest too short.
  rested = period.span.start - period.least_rest
  person.leave.any(days => midnight(days.start) <= person.zone.furthest(known))
    and duty_began(person, rested + 1, known) == known
}

// On clocks that never change, a local time is less than two days from where it really is. That
// goes for a client's clock and for a drawing's, so "due to clocks" may look this far off.
const margin = 4 * minutes_per_day

fn erase_shifts(edit person: Person, window: Span) {
  first_day = person.leave.map(days => days.start).min() else return
  start = duty_began(person, window.start - margin, midnight(first_day - 1))
  span = Span { start, end: window.end + margin }
  away = away_in(person, span)
  for edit drawing in person.drawings { erase_reached(edit drawing, away, span) }
}

// Goes back from `minute` for as long as the person has been on duty, but not past `earliest`.
fn duty_began(person: Person, minute: Int, earliest: Int) -> Int {
  var start = minute
  while start > earliest {
    // The steps double, since a shift may go on for years.
    step = max(minute - start, minutes_per_day)
    before = Span { start: max(start - step, earliest), end: start }
    shifts = Timeline(person, before).on_duty()
    shift = shifts.runs.last() else break
    if shift.end < start { break }
    start = shift.start
  }

  start
}

// A minute that follows one on duty goes with that shift, and any other goes by its own date.
fn away_in(person: Person, span: Span) -> Minutes {
  dates = on_leave_in(person, span)
  shifts = Timeline(person, span).on_duty()
  missed = shifts.runs.filter(shift => {
    dates.has_any_of(Span { start: shift.start, end: shift.start + 1 })
  })

  by_date = dates.without(minutes_after(shifts.runs))
  Minutes.of(by_date.runs + minutes_after(missed).runs).within(span)
}

// Returns the minutes that come just after one in `spans`.
fn minutes_after(spans: [Span]) -> Minutes { Minutes.of(spans.map(span => span.moved_by(1))) }

// Returns the minutes of `window` at which the person's own clock shows a date of leave.
fn on_leave_in(person: Person, window: Span) -> Minutes {
  readings = Minutes.of(person.leave.map(days => Span {
    start: midnight(days.start),
    end: midnight(days.end),
  }))

  var spans = List<Span>()
  for stretch in person.zone.stretches_over(window) {
    spans.append(readings.moved_back(stretch.span, stretch.offset))
  }

  Minutes.of(spans)
}

// Erases the readings that the drawing's clock first gets to, or skips, at a minute in `away`.
fn erase_reached(edit drawing: Drawing, away: Minutes, span: Span) {
  // A person may have a drawing for each week of many years, so don't keep the other weeks' leave.
  // A strip may run into the next day, and an offset is less than a day.
  start = if drawing.dates.from is some(from) { midnight(from - 1) } else { span.start }
  end = if drawing.dates.to is some(to) { midnight(to + 3) } else { span.end }
  near = Span.between(start, end) else return
  drawing.erase(readings_reached(drawing.zone, away.touching(near)))
}

fn readings_reached(zone: Zone, spans: [Span]) -> List<Span> {
  spans.filter_map(span => {
    Span.between(zone.furthest(span.start - 1) + 1, zone.furthest(span.end - 1) + 1)
  })
}

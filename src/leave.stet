// Erases the shifts that start on an assistant's dates of leave from their drawings. The rest of
// the program sees only what's left, so even on clocks that never change, those shifts aren't
// drawn.
import ./calendar { midnight, minutes_per_day }
import ./clock_effect { is_in_reach, leave_reach }
import ./drawing { Drawing, Mark }
import ./minutes { Minutes, Span, is_in }
import ./period { Period }
import ./roster { Person, Roster }
import ./source { Mistake }
import ./timeline { Timeline, assistant_drawing_has, assistant_has_mark, is_on_duty }
import ./zones { Zone }

// In the minutes that a report looks at, leave takes away the whole of each shift that starts on
// its dates, and leaves the whole of every other as it was drawn. `left` is what `apply` returns
// for `person`.
pub proof fn takes_whole_shifts(
  left: Person,
  person: Person,
  window: Span,
  start: Int,
  minute: Int,
) {
  require is_less_leave(left, person, window), has_room(window), window.has(minute)
  require not is_on_duty(person, start - 1), stays_on_duty(person, start, minute)

  claim every mark: Mark {
    assistant_has_mark(left, minute, mark)
      == (assistant_has_mark(person, minute, mark) and not is_on_leave(person, start))
  }

  // Leave takes the minutes that the person is away for.
  takes_time_away(left, person, window, minute)

  // They're away for all of a shift or for none of it.
  goes_by_its_start(person, start, minute)
}

// Leave never gives anyone work, and never leaves them covering a client while they're away.
pub proof fn takes_time_away(left: Person, person: Person, window: Span, minute: Int) {
  require is_less_leave(left, person, window), has_room(window), window.has(minute)

  claim every mark: Mark {
    assistant_has_mark(left, minute, mark)
      == (assistant_has_mark(person, minute, mark) and not is_away(person, minute))
  }

  prove every at in 0..person.drawings.size {
    every mark: Mark {
      assistant_drawing_has(left.drawings[at], minute, mark)
        == (assistant_drawing_has(person.drawings[at], minute, mark)
          and not is_away(person, minute))
    }
  } by {
    held_mark_is_erased(left.drawings[at], person, at, window, minute)
  }
}

// At this minute, the person's own clock shows a date of leave.
spec fn is_on_leave(person: Person, minute: Int) -> Bool {
  any days in person.leave {
    days.first * 1440 <= minute + person.zone.ahead_at(minute) < (days.last + 1) * 1440
  }
}

// The person is drawn as on duty from `start` until `minute`.
spec fn stays_on_duty(person: Person, start: Int, minute: Int) -> Bool {
  start <= minute and every between in start..minute { is_on_duty(person, between) }
}

// The minute is in a shift that starts on leave. It may also be the one that such a shift ends on,
// or time off during leave, since a clock could skip something that's drawn there.
pub spec fn is_away(person: Person, minute: Int) -> Bool {
  opaque
  any start: Int {
    is_on_leave(person, start)
      and not is_on_duty(person, start - 1)
      and stays_on_duty(person, start, minute)
  }
}

// `left` lacks what its clock gets to while the person is away, and is otherwise the same drawing.
// That holds as far as "due to clocks" can look past `window`.
spec fn is_left_of(left: Drawing, drawn: Drawing, person: Person, window: Span) -> Bool {
  identical(left, Drawing { ..drawn, erased: left.erased }) and every minute: Int, reading: Int {
    if is_in_reach(reading, window) and drawn.zone.gets_to(reading, minute) {
      left.mark_at(reading) == if is_away(person, minute) { :off } else { drawn.mark_at(reading) }
    }
  }
}

spec fn is_less_leave(left: Person, person: Person, window: Span) -> Bool {
  identical(left, Person { ..person, drawings: left.drawings })
    and left.drawings.size == person.drawings.size
    and every at, drawn in person.drawings { is_left_of(left.drawings[at], drawn, person, window) }
}

// The window's margins fit in an Int, as they do for any date that can be written.
spec fn has_room(window: Span) -> Bool {
  Int.min_value() < window.start - leave_reach and window.end + leave_reach < Int.max_value()
}

pub fn apply(take roster: Roster, period: Period) -> Roster {
  spec assistants = old roster.assistants

  claim if succeeds {
    identical(result, Roster { ..old roster, assistants: result.assistants })
      and result.assistants.size == assistants.size
      and every at, person in assistants {
        is_less_leave(result.assistants[at], person, period.window)
      }
  }

  // Someone with no leave is left as they were.
  claim if succeeds {
    every at, person in assistants {
      if person.leave.is_empty() { identical(result.assistants[at], person) }
    }
  }

  claim if fails {
    any person in assistants {
      not person.leave.is_empty() and any drawn in person.drawings { drawn.zone != person.zone }
    }
  }

  if roster.assistants.first_where(each => is_start_unknown(each, period)) is some(assistant) {
    fail Mistake {
      message: "the clock table has to cover the start of {assistant.name}'s shift, which may be on leave",
    }
  }

  for edit assistant in roster.assistants { erase_shifts(edit assistant, period.window) }
  roster
}

// A shift that bears on the report goes back to the start of the table, and so does the person's
// leave. On their own clock, the strips say on which date it started, but on another they don't.
fn is_start_unknown(person: Person, period: Period) -> Bool {
  claim if result {
    not person.leave.is_empty() and any drawn in person.drawings { drawn.zone != person.zone }
  }

  if person.drawings.all(drawing => drawing.zone == person.zone) { return false }
  var known = person.zone.first_minute()
  for drawing in person.drawings { known = max(known, drawing.zone.first_minute()) }

  // A shift that has ended by this minute can't even make a rest too short.
  rested = period.span.start - period.least_rest
  person.leave.any(days => midnight(days.first) <= person.zone.furthest(known))
    and duty_began(person, rested + 1, known) == known
}

fn erase_shifts(edit person: Person, window: Span) {
  claim is_less_leave(person, old person, window)
  claim if (old person).leave.is_empty() { identical(person, old person) }

  first_day = person.leave.map(days => days.first).min() else return
  start = duty_began(person, window.start - leave_reach, midnight(first_day - 1))
  span = Span { start, end: window.end + leave_reach }
  away = away_in(person, span)
  for edit drawing in person.drawings { erase_reached(edit drawing, away, span) }
}

// Goes back from `minute` for as long as the person has been on duty, but not past `earliest`.
fn duty_began(person: Person, minute: Int, earliest: Int) -> Int {
  claim stays_on_duty(person, result, minute)
  claim result <= earliest or not is_on_duty(person, result - 1)

  var start = minute
  while start > earliest {
    // The steps double, since a shift may go on for years.
    step = max(minute - start, minutes_per_day)
    before = Span { start: max(start - step, earliest), end: start }
    shifts = Timeline(person, before).on_duty()
    shift = shifts.runs.last() else break
    proof minutes.runs_are_whole(shifts)
    if shift.end < start { break }
    start = shift.start
  }

  start
}

// A shift that's under way at this minute either starts there, or starts before any leave.
spec fn is_sure_start(person: Person, start: Int) -> Bool {
  not is_on_duty(person, start - 1) or every minute: Int {
    if minute <= start { not is_on_leave(person, minute) }
  }
}

// A minute that follows one on duty goes with that shift, and any other goes by its own date.
fn away_in(person: Person, span: Span) -> Minutes {
  proved require is_sure_start(person, span.start)

  claim every minute: Int {
    result.has(minute) == (span.has(minute) and is_away(person, minute))
  }

  leave_minutes = on_leave_in(person, span)
  shifts = Timeline(person, span).on_duty()
  missed = shifts.runs.filter(shift => {
    leave_minutes.has_any_of(Span { start: shift.start, end: shift.start + 1 })
  })

  // These steps settle the minutes that follow one on duty, and then the others.
  proof minutes.runs_are_whole(shifts)
  prove every shift in shifts.runs { span.has(shift.start) }
  prove every shift in shifts.runs {
    every minute in shift.start..=shift.end {
      is_away(person, minute) == is_on_leave(person, shift.start)
    }
  } by {
    prove every between in shift.start..shift.end { shifts.has(between) }
    prove stays_on_duty(person, shift.start, shift.end)
    prove shift.start == span.start or not is_on_duty(person, shift.start - 1)
    goes_by_its_start(person, shift.start, shift.end)
  }

  prove every minute in span.start..span.end {
    shifts.has(minute - 1) or is_away(person, minute) == is_on_leave(person, minute)
  } by {
    if not shifts.has(minute - 1) { goes_by_its_start(person, minute, minute) }
  }

  prove every shift: Span {
    missed.has(shift) == (shifts.runs.has(shift) and is_on_leave(person, shift.start))
  }

  prove every minute: Int {
    is_in(minute - 1, missed) == (shifts.has(minute - 1) and is_away(person, minute))
  }

  by_date = leave_minutes.without(minutes_after(shifts.runs))
  Minutes.of(by_date.runs + minutes_after(missed).runs).within(span)
}

// Returns the minutes that come just after one in `spans`.
fn minutes_after(spans: [Span]) -> Minutes {
  claim every minute: Int { result.has(minute) == is_in(minute - 1, spans) }

  Minutes.of(spans.map(span => span.moved_by(1)))
}

// Returns the minutes of `window` at which the person's own clock shows a date of leave.
fn on_leave_in(person: Person, window: Span) -> Minutes {
  claim every minute: Int {
    result.has(minute) == (window.has(minute) and is_on_leave(person, minute))
  }

  readings = Minutes.of(person.leave.map(days => Span {
    start: midnight(days.first),
    end: midnight(days.last + 1),
  }))

  prove every reading: Int {
    readings.has(reading)
      == any days in person.leave { days.first * 1440 <= reading < (days.last + 1) * 1440 }
  }

  var spans = List<Span>()
  stretches = person.zone.stretches_over(window)
  for at, stretch in stretches {
    invariant every minute: Int {
      is_in(minute, spans)
        == (is_on_leave(person, minute) and any done in stretches[..at] { done.span.has(minute) })
    }

    spans.append(readings.moved_back(stretch.span, stretch.offset))
  }

  Minutes.of(spans)
}

// Erases the readings that the drawing's clock first gets to, or skips, at a minute in `away`.
fn erase_reached(edit drawing: Drawing, away: Minutes, span: Span) {
  claim identical(drawing, Drawing { ..old drawing, erased: drawing.erased })
  claim every minute: Int, reading: Int {
    if span.has(minute) and drawing.zone.gets_to(reading, minute) {
      drawing.mark_at(reading)
        == if away.has(minute) { :off } else { (old drawing).mark_at(reading) }
    }
  }

  // A person may have a drawing for each week of many years, so don't keep the other weeks' leave.
  // A strip may run into the next day, and an offset is less than a day.
  start = if drawing.days.from is some(from) { midnight(from - 1) } else { span.start }
  end = if drawing.days.to is some(to) { midnight(to + 3) } else { span.end }
  near = Span.between(start, end) else return
  drawing.erase(readings_reached(drawing.zone, away.touching(near)))
}

fn readings_reached(zone: Zone, spans: [Span]) -> List<Span> {
  claim every minute: Int, reading: Int {
    if zone.gets_to(reading, minute) { is_in(reading, result) == is_in(minute, spans) }
  }

  proof zones.furthest_never_falls(zone)
  spans.filter_map(span => {
    Span.between(zone.furthest(span.start - 1) + 1, zone.furthest(span.end - 1) + 1)
  })
}

// While a clock that has gone back catches up, its mark goes with the minute that first got there.
proof fn held_mark_is_erased(left: Drawing, person: Person, at: Size, window: Span, minute: Int) {
  require at < person.drawings.size

  spec drawn = person.drawings[at]
  spec reading = drawn.zone.furthest_at(minute)

  require is_left_of(left, drawn, person, window), has_room(window)
  require window.start - leave_reach <= minute < window.end
  require reading > window.start - 1440
  decreases minute - window.start + leave_reach

  claim left.mark_at(reading) == if is_away(person, minute) { :off } else { drawn.mark_at(reading) }

  zones.furthest_never_falls(drawn.zone)
  if drawn.zone.furthest_at(minute - 1) == reading {
    held_mark_is_erased(left, person, at, window, minute - 1)
    if drawn.mark_at(reading) != :off {
      prove assistant_has_mark(person, minute - 1, drawn.mark_at(reading))
      prove is_away(person, minute) == is_away(person, minute - 1)
    }
  }
}

proof fn goes_by_its_start(person: Person, start: Int, end: Int) {
  require is_sure_start(person, start), stays_on_duty(person, start, end)

  claim every minute in start..=end { is_away(person, minute) == is_on_leave(person, start) }
}

// An assistant's shifts, rests and clashes. A shift is an unbroken run of work and breaks,
// whichever drawings, strips and clients it's drawn across.
import ./clashes { Clash, are_in_order, is_listed, is_whole_clash }
import ./drawing { Drawing }
import ./minutes { Minutes, Span }
import ./period { Period }
import ./rests
import ./roster { Person }
import ./timeline { Timeline, assistant_drawing_has, is_in_clash, is_on_duty, is_working }

// Each run of `shifts` is one shift.
pub data Duty {
  timeline: Timeline,
  shifts: Minutes,
  worked: Minutes,
  short_rests: List<Span>,
  clashes: List<Clash>,
}

// The person is off for all of `rest`, and starts work again too soon, in the report's dates.
pub spec fn is_short_rest(person: Person, rest: Span, period: Period) -> Bool {
  rest.end - rest.start < period.least_rest
    and period.span.start <= rest.end < period.span.end
    and is_on_duty(person, rest.start - 1)
    and is_on_duty(person, rest.end)
    and every minute in rest.start..rest.end { not is_on_duty(person, minute) }
}

pub spec fn has_short_rest(person: Person, period: Period) -> Bool {
  any rest: Span { is_short_rest(person, rest, period) }
}

pub spec fn has_clash(person: Person, period: Period) -> Bool {
  any minute in period.span.start..period.span.end { is_in_clash(person, minute) }
}

// Each minute of the report's dates that's a clash is in just one of `found`, and no other is in
// any.
pub spec fn are_the_clashes(found: [Clash], person: Person, period: Period) -> Bool {
  are_in_order(found)
    and (every minute in period.span.start..period.span.end {
      is_listed(found, minute) == is_in_clash(person, minute)
    })
    and every clash in found {
      is_whole_clash(person, clash, period.window)
        and clash.span.start < period.span.end
        and period.span.start < clash.span.end
    }
}

pub fn Duty.of(timeline: Timeline, period: Period) -> Duty {
  proved require timeline.window == period.window

  spec person = timeline.person
  spec window = timeline.window

  claim identical(result.timeline, timeline)
  claim every minute in window.start..window.end {
    result.worked.has(minute) == is_working(person, minute)
      and result.shifts.has(minute) == is_on_duty(person, minute)
  }

  // A shift is never split, at midnight or anywhere else.
  claim every shift in result.shifts.runs {
    shift.end == window.end or not is_on_duty(person, shift.end)
  }

  // It doesn't start late either, and a shift that's found has no time off in it.
  claim every shift in result.shifts.runs {
    (shift.start == window.start or not is_on_duty(person, shift.start - 1))
      and every minute in shift.start..shift.end { is_on_duty(person, minute) }
  }

  claim every rest: Span {
    result.short_rests.has(rest) == is_short_rest(person, rest, period)
  }

  claim (result.short_rests.size > 0) == has_short_rest(person, period)
  claim are_the_clashes(result.clashes, person, period)
  claim (result.clashes.size > 0) == has_clash(person, period)

  shifts = timeline.on_duty()
  proof minutes.runs_are_whole(shifts)
  short_rests = rests.short_rests(shifts, period.least_rest, period.span)
  prove if short_rests.first() is some(rest) { is_short_rest(person, rest, period) }
  found = clashes.touching(timeline, period.span)
  prove if found.first() is some(clash) {
    is_in_clash(person, max(clash.span.start, period.span.start))
  }

  Duty { timeline, shifts, worked: timeline.worked(), short_rests, clashes: found }
}

// The drawing's clock has got to the first of `readings`, and hasn't yet got past the last.
pub spec fn is_going_through(drawing: Drawing, readings: Span, minute: Int) -> Bool {
  drawing.zone.has_clock_at(minute)
    and drawing.zone.has_got_to(readings.start, minute)
    and not drawing.zone.has_got_to(readings.end, minute)
}

// A bar holds from the minute that its clock first gets to its start, until the minute that it
// first gets to its end. So neither a clock that goes back nor another drawing splits a shift.
pub proof fn a_bar_is_one_shift(person: Person, which: Size, readings: Span, minute: Int) {
  require which < person.drawings.size
  require is_going_through(person.drawings[which], readings, minute)
  require every at in readings.start..readings.end { person.drawings[which].mark_at(at) != :off }

  claim is_on_duty(person, minute)

  drawing = person.drawings[which]
  prove assistant_drawing_has(drawing, minute, drawing.mark_at(drawing.zone.furthest_at(minute)))
}

// Time off holds in the same way, so a clock that goes back never calls back someone who has gone
// home. `blanks` has some time off from each drawing.
pub proof fn time_off_is_kept(person: Person, blanks: [Span], minute: Int) {
  require blanks.size == person.drawings.size
  require every which, drawing in person.drawings {
    is_going_through(drawing, blanks[which], minute)
      and every at in blanks[which].start..blanks[which].end { drawing.mark_at(at) == :off }
  }

  claim not is_on_duty(person, minute)
}

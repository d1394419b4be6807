// An assistant's shifts. A shift is an unbroken run of work and breaks, whichever strips and
// clients it's drawn across.
import ./minutes { Minutes }
import ./timeline { Timeline, is_on_duty, is_working }

// Each run of `shifts` is one shift.
pub data Duty { timeline: Timeline, shifts: Minutes, worked: Minutes }

pub fn Duty.of(timeline: Timeline) -> Duty {
  spec person = timeline.person
  spec window = timeline.window

  claim every minute in window.start..window.end {
    result.worked.has(minute) == is_working(person, minute)
      and result.shifts.has(minute) == is_on_duty(person, minute)
  }

  // A shift is never split, at midnight or anywhere else.
  claim every shift in result.shifts.runs {
    shift.end == window.end or not is_on_duty(person, shift.end)
  }

  shifts = timeline.on_duty()
  proof minutes.runs_are_whole(shifts)
  Duty { timeline, shifts, worked: timeline.worked() }
}

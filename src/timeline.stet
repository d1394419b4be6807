// Places a person's drawing on the timeline that everyone shares.
//
// It goes from each real minute to a reading of the local clock, and never the other way. So each
// minute has one mark, and an hour that the clock skips isn't placed at all. Clients and assistants
// differ only while a clock that has gone back is catching up.
import ./bars { Bar, has_bar, marked, place }
import ./drawing { Mark }
import ./minutes { Minutes, Span, is_in }
import ./roster { Person }
import ./zones { Stretch }

// At this minute, the person's clock shows a time under which they drew `mark`. A client's needs go
// by this, so a time that's shown twice is needed twice.
pub spec fn is_drawn(person: Person, minute: Int, mark: Mark) -> Bool {
  mark != :off and any stretch in person.zone.stretches {
    stretch.span.start <= minute < stretch.span.end
      and person.drawing.mark_at(minute + stretch.offset) == mark
  }
}

// An assistant goes through their drawing once. If their clock goes back, they carry on with what
// they were doing until it has caught up.
pub spec fn is_doing(person: Person, minute: Int, mark: Mark) -> Bool {
  mark != :off
    and person.zone.has_clock_at(minute)
    and person.drawing.mark_at(person.zone.furthest_at(minute)) == mark
}

// All that an assistant does in the minutes of `window`.
pub type Timeline { pub readonly person: Person, pub readonly window: Span, bars: List<Bar> }
  claim every minute: Int, mark: Mark {
    has_bar(@bars, minute, mark) == (@window.has(minute) and is_doing(@person, minute, mark))
  }

pub fn Timeline.new(person: Person, window: Span) -> Timeline {
  claim identical(result.person, person) and result.window == window

  var bars = List<Bar>()
  for at, stretch in person.zone.stretches {
    invariant every minute: Int, mark: Mark {
      has_bar(bars, minute, mark)
        == (window.has(minute) and mark != :off and any done in person.zone.stretches[..at] {
          done.span.has(minute) and person.drawing.mark_at(person.zone.furthest_at(minute)) == mark
        })
    }

    if stretch.span.overlap(window) is some(span) {
      bars.append(place(person.drawing, span, stretch.offset, person.zone.furthest_as_starts(at)))
    }
  }

  Timeline { person, window, bars }
}

// Returns the minutes of `window` at which the person's clock shows a time that has `mark`.
pub fn wherever_drawn(person: Person, mark: Mark, window: Span) -> Minutes {
  claim every minute: Int {
    result.has(minute) == (window.has(minute) and is_drawn(person, minute, mark))
  }

  var bars = List<Bar>()
  stretches = person.zone.stretches_in(window)
  for at, Stretch { span, offset } in stretches {
    invariant every minute: Int {
      has_bar(bars, minute, mark) == any done in stretches[..at] {
        done.span.has(minute)
          and mark != :off
          and person.drawing.mark_at(minute + done.offset) == mark
      }
    }

    bars.append(place(person.drawing, span, offset, span.start + offset))
  }

  marked(bars, mark)
}

pub fn Timeline.marked(self, mark: Mark) -> Minutes {
  claim every minute: Int {
    result.has(minute) == (@window.has(minute) and is_doing(@person, minute, mark))
  }

  marked(@bars, mark)
}

pub spec fn is_working(person: Person, minute: Int) -> Bool {
  any letter: Char { is_doing(person, minute, :client(letter)) }
}

// A break is part of a shift. It isn't work, but it isn't rest either.
pub spec fn is_on_duty(person: Person, minute: Int) -> Bool {
  is_working(person, minute) or is_doing(person, minute, :on_break)
}

pub fn Timeline.worked(self) -> Minutes {
  claim every minute: Int {
    result.has(minute) == (@window.has(minute) and is_working(@person, minute))
  }

  Minutes.of(@bars.filter(bar => bar.mark is :client(_)).map(bar => bar.span))
}

pub fn Timeline.on_duty(self) -> Minutes {
  claim every minute: Int {
    result.has(minute) == (@window.has(minute) and is_on_duty(@person, minute))
  }

  Minutes.of(@worked().runs + @marked(:on_break).runs)
}

// Places a person's drawings on the timeline that everyone shares, and adds them up.
//
// It goes from each real minute to a reading of a drawing's clock, and never the other way. So each
// minute has one mark in each drawing, and an hour that the clock skips isn't placed at all.
// Clients and assistants differ only while a clock that has gone back is catching up.
import ./bars { Bar, clashing, has_bar, marked, place }
import ./drawing { Drawing, Mark }
import ./minutes { Minutes, Span }
import ./roster { Person }
import ./zones { Stretch }

// At this minute, the drawing's clock shows a time under which `mark` is drawn. A client's needs go
// by this, so a time that's shown twice is needed twice.
pub spec fn client_drawing_has(drawing: Drawing, minute: Int, mark: Mark) -> Bool {
  mark != :off and any stretch in drawing.zone.stretches {
    stretch.span.start <= minute < stretch.span.end
      and drawing.mark_at(minute + stretch.offset) == mark
  }
}

pub spec fn client_has_mark(person: Person, minute: Int, mark: Mark) -> Bool {
  any drawing in person.drawings { client_drawing_has(drawing, minute, mark) }
}

// An assistant goes through each drawing once. If its clock goes back, they carry on with what they
// were doing until it has caught up.
pub spec fn assistant_drawing_has(drawing: Drawing, minute: Int, mark: Mark) -> Bool {
  mark != :off and drawing.mark_at(drawing.zone.furthest_at(minute)) == mark
}

pub spec fn assistant_has_mark(person: Person, minute: Int, mark: Mark) -> Bool {
  opaque

  claim if result { mark != :off }

  any drawing in person.drawings { assistant_drawing_has(drawing, minute, mark) }
}

pub spec fn is_in_clash(person: Person, minute: Int) -> Bool {
  any one: Mark, other: Mark {
    one != other
      and assistant_has_mark(person, minute, one)
      and assistant_has_mark(person, minute, other)
  }
}

// In a clash there's no telling where an assistant will be, so none of their marks counts.
pub spec fn is_doing(person: Person, minute: Int, mark: Mark) -> Bool {
  assistant_has_mark(person, minute, mark) and not is_in_clash(person, minute)
}

// All that an assistant does in the minutes of `window`.
pub type Timeline {
  pub readonly person: Person,
  pub readonly window: Span,
  pub readonly bars: List<Bar>,
  pub readonly clashing: Minutes,
}
  claim every minute: Int, mark: Mark {
    has_bar(@bars, minute, mark)
      == (@window.has(minute) and assistant_has_mark(@person, minute, mark))
  }

  claim every minute: Int {
    @clashing.has(minute) == (@window.has(minute) and is_in_clash(@person, minute))
  }

pub fn Timeline.new(person: Person, window: Span) -> Timeline {
  claim identical(result.person, person) and result.window == window

  var bars = List<Bar>()
  for at, drawing in person.drawings {
    invariant every minute: Int, mark: Mark {
      has_bar(bars, minute, mark)
        == (window.has(minute)
          and any done in person.drawings[..at] { assistant_drawing_has(done, minute, mark) })
    }

    bars.append(assistant_bars(drawing, window))
  }

  clashes = clashing(bars)
  Timeline { person, window, bars, clashing: clashes }
}

fn assistant_bars(drawing: Drawing, window: Span) -> List<Bar> {
  claim every minute: Int, mark: Mark {
    has_bar(result, minute, mark)
      == (window.has(minute) and assistant_drawing_has(drawing, minute, mark))
  }

  var bars = List<Bar>()
  stretches = drawing.zone.stretches_over(window)
  for at, Stretch { span, offset } in stretches {
    invariant every minute: Int, mark: Mark {
      has_bar(bars, minute, mark)
        == (assistant_drawing_has(drawing, minute, mark)
          and any done in stretches[..at] { done.span.has(minute) })
    }

    bars.append(place(drawing, span, offset, drawing.zone.furthest(span.start)))
  }

  bars
}

// Returns the minutes of `window` at which any of the person's drawings shows `mark`.
pub fn client_minutes(person: Person, mark: Mark, window: Span) -> Minutes {
  claim every minute: Int {
    result.has(minute) == (window.has(minute) and client_has_mark(person, minute, mark))
  }

  var bars = List<Bar>()
  for at, drawing in person.drawings {
    invariant every minute: Int {
      has_bar(bars, minute, mark)
        == (window.has(minute)
          and any done in person.drawings[..at] { client_drawing_has(done, minute, mark) })
    }

    bars.append(client_bars(drawing, window))
  }

  marked(bars, mark)
}

fn client_bars(drawing: Drawing, window: Span) -> List<Bar> {
  claim every minute: Int, mark: Mark {
    has_bar(result, minute, mark)
      == (window.has(minute) and client_drawing_has(drawing, minute, mark))
  }

  var bars = List<Bar>()
  stretches = drawing.zone.stretches_in(window)
  for at, Stretch { span, offset } in stretches {
    invariant every minute: Int, mark: Mark {
      has_bar(bars, minute, mark)
        == (mark != :off and any done in stretches[..at] {
          done.span.has(minute) and drawing.mark_at(minute + done.offset) == mark
        })
    }

    bars.append(place(drawing, span, offset, span.start + offset))
  }

  bars
}

pub fn Timeline.marked(self, mark: Mark) -> Minutes {
  claim every minute: Int {
    result.has(minute) == (@window.has(minute) and is_doing(@person, minute, mark))
  }

  marked(@bars, mark).without(@clashing)
}

// A clash counts as work, and not as a break.
pub spec fn is_working(person: Person, minute: Int) -> Bool {
  // Every clash has a letter in it.
  claim result == any letter: Char { assistant_has_mark(person, minute, :client(letter)) }

  is_in_clash(person, minute) or any letter: Char { is_doing(person, minute, :client(letter)) }
}

// A break is part of a shift. It isn't work, but it isn't rest either.
pub spec fn is_on_duty(person: Person, minute: Int) -> Bool {
  claim result == any mark: Mark { assistant_has_mark(person, minute, mark) }

  is_working(person, minute) or is_doing(person, minute, :on_break)
}

pub fn Timeline.worked(self) -> Minutes {
  claim every minute: Int {
    result.has(minute) == (@window.has(minute) and is_working(@person, minute))
  }

  work = Minutes.of(@bars.filter(bar => bar.mark is :client(_)).map(bar => bar.span))
  prove every minute: Int {
    work.has(minute) == any letter: Char { has_bar(@bars, minute, :client(letter)) }
  }

  work
}

pub fn Timeline.on_duty(self) -> Minutes {
  claim every minute: Int {
    result.has(minute) == (@window.has(minute) and is_on_duty(@person, minute))
  }

  Minutes.of(@worked().runs + @marked(:on_break).runs)
}

pub proof fn order_of_drawings_is_ignored(person: Person, reordered: Person, minute: Int) {
  require is_permutation(person.drawings, reordered.drawings)

  claim every mark: Mark {
    client_has_mark(person, minute, mark) == client_has_mark(reordered, minute, mark)
  }

  claim every mark: Mark {
    is_doing(person, minute, mark) == is_doing(reordered, minute, mark)
  }

  claim is_on_duty(person, minute) == is_on_duty(reordered, minute)
  claim is_in_clash(person, minute) == is_in_clash(reordered, minute)
}

// So a roster with no `hours` line has no clashes, and drawing the same hours again changes
// nothing.
pub proof fn like_drawings_never_clash(person: Person, drawing: Drawing, minute: Int) {
  require person.drawings.size > 0
  require every each in person.drawings { identical(each, drawing) }

  claim not is_in_clash(person, minute)
  claim every mark: Mark {
    is_doing(person, minute, mark) == assistant_drawing_has(drawing, minute, mark)
  }
}

// The marks of drawings, once they've been placed on the timeline. Time off has no bar.
import ./calendar { midnight }
import ./drawing { Drawing, Mark }
import ./minutes { Minutes, Span, is_in }

pub data Bar { span: Span, mark: Mark }

pub spec fn has_bar(bars: [Bar], minute: Int, mark: Mark) -> Bool {
  any bar in bars { bar.mark == mark and bar.span.start <= minute < bar.span.end }
}

// Places a drawing on a span during which the clock stays at `offset`. The mark at the reading
// `first` holds until the clock gets there.
pub fn place(drawn: Drawing, span: Span, offset: Int, first: Int) -> List<Bar> {
  claim every minute: Int, mark: Mark {
    has_bar(result, minute, mark)
      == (span.has(minute) and mark != :off and drawn.mark_at(max(first, minute + offset)) == mark)
  }

  // A person may have a drawing for each week of many years, so don't visit the other weeks.
  part = within_dates(drawn, span, offset, first) else return []
  var bars = List<Bar>(), start = part.start
  while start < part.end {
    invariant every minute: Int, mark: Mark {
      has_bar(bars, minute, mark)
        == (span.start <= minute < start
          and mark != :off
          and drawn.mark_at(max(first, minute + offset)) == mark)
    }

    reading = max(first, start + offset)
    stroke = drawn.stroke_at(reading)
    end = min(reading + stroke.length - offset, part.end)
    if stroke.mark != :off {
      bars.push(Bar { span: Span { start, end }, mark: stroke.mark })
    }

    start = end
  }

  bars
}

// Returns the part of `span` on which `place` would put the strips for the drawing's dates.
fn within_dates(drawn: Drawing, span: Span, offset: Int, first: Int) -> Span? {
  claim if result is some(part) { span.start <= part.start and part.end <= span.end }
  claim every minute in span.start..span.end {
    drawn.mark_at(max(first, minute + offset)) == :off
      or (result is some(part) and part.has(minute))
  }

  var start = span.start, end = span.end
  if drawn.days.from is some(from) {
    opens = midnight(from) + drawn.scale.start
    if first < opens { start = max(start, opens - offset) }
  }

  if drawn.days.to is some(to) {
    closes = midnight(to + 1) + drawn.scale.start
    if first >= closes { return none }
    end = min(end, closes - offset)
  }

  Span.between(start, end)
}

pub fn marked(bars: [Bar], mark: Mark) -> Minutes {
  claim every minute: Int { result.has(minute) == has_bar(bars, minute, mark) }

  Minutes.of(bars.filter(bar => bar.mark == mark).map(bar => bar.span))
}

// Returns a span that has all of the bars in it.
pub fn extent(bars: [Bar]) -> Span? {
  claim every bar in bars {
    result is some(span) and span.start <= bar.span.start and bar.span.end <= span.end
  }

  first = try bars.min_by(bar => bar.span.start)
  last = try bars.max_by(bar => bar.span.end)
  Span { start: first.span.start, end: last.span.end }
}

pub spec fn has_two_marks(bars: [Bar], minute: Int) -> Bool {
  claim result == any one: Mark, other: Mark {
    one != other and has_bar(bars, minute, one) and has_bar(bars, minute, other)
  }

  any one in bars {
    any other in bars {
      one.mark != other.mark and one.span.has(minute) and other.span.has(minute)
    }
  }
}

// Returns the minutes at which bars with different marks overlap.
pub fn clashing(bars: [Bar]) -> Minutes {
  claim every minute: Int { result.has(minute) == has_two_marks(bars, minute) }

  var sorted = copy bars
  sorted.sort_by_int(bar => bar.span.start)
  var spans = List<Span>(), furthest = 0
  for at, bar in sorted {
    // Wherever this bar overlaps an earlier one, it overlaps the one that reaches furthest. If it
    // differs from the first and not from the second, those two have already clashed there.
    invariant 0 <= furthest < max(at, 1)
    invariant every done in sorted[..at] { done.span.end <= sorted[furthest].span.end }
    invariant every minute: Int { is_in(minute, spans) == has_two_marks(sorted[..at], minute) }

    earlier = sorted[furthest]
    if earlier.mark != bar.mark and earlier.span.overlap(bar.span) is some(both) {
      spans.push(both)
    }

    if bar.span.end > earlier.span.end { furthest = at }
  }

  Minutes.of(spans)
}

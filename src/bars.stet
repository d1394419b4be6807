// The marks of drawings, once they've been placed on the timeline. Time off has no bar.
import ./drawing { Drawing, Mark }
import ./minutes { Minutes, Span, is_in }

pub data Bar { span: Span, mark: Mark }

pub spec fn has_bar(bars: [Bar], minute: Int, mark: Mark) -> Bool {
  any bar in bars { bar.mark == mark and bar.span.start <= minute < bar.span.end }
}

// Places a drawing on a span during which the clock stays at `offset`. The mark at the reading
// `first` holds until the clock gets there.
pub fn place(drawn: Drawing, span: Span, offset: Int, first: Int) -> List<Bar> {
  claim every minute: Int, mark: Mark {
    has_bar(result, minute, mark)
      == (span.has(minute) and mark != :off and drawn.mark_at(max(first, minute + offset)) == mark)
  }

  var bars = List<Bar>(), start = span.start
  while start < span.end {
    invariant every minute: Int, mark: Mark {
      has_bar(bars, minute, mark)
        == (span.start <= minute < start
          and mark != :off
          and drawn.mark_at(max(first, minute + offset)) == mark)
    }

    reading = max(first, start + offset)
    stroke = drawn.stroke_at(reading)
    end = min(reading + stroke.length - offset, span.end)
    if stroke.mark != :off {
      bars.push(Bar { span: Span { start, end }, mark: stroke.mark })
    }

    start = end
  }

  bars
}

pub fn marked(bars: [Bar], mark: Mark) -> Minutes {
  claim every minute: Int { result.has(minute) == has_bar(bars, minute, mark) }

  Minutes.of(bars.filter(bar => bar.mark == mark).map(bar => bar.span))
}

pub spec fn has_two_marks(bars: [Bar], minute: Int) -> Bool {
  any one in bars {
    any other in bars {
      one.mark != other.mark and one.span.has(minute) and other.span.has(minute)
    }
  }
}

// Returns the minutes at which bars with different marks overlap.
pub fn clashing(bars: [Bar]) -> Minutes {
  claim every minute: Int { result.has(minute) == has_two_marks(bars, minute) }

  var sorted = copy bars
  sorted.sort_by_int(bar => bar.span.start)
  var spans = List<Span>(), furthest = 0
  for at, bar in sorted {
    // Wherever this bar overlaps an earlier one, it overlaps the one that reaches furthest. If it
    // differs from the first and not from the second, those two have already clashed there.
    invariant 0 <= furthest < max(at, 1)
    invariant every done in sorted[..at] { done.span.end <= sorted[furthest].span.end }
    invariant every minute: Int { is_in(minute, spans) == has_two_marks(sorted[..at], minute) }

    earlier = sorted[furthest]
    if earlier.mark != bar.mark and earlier.span.overlap(bar.span) is some(both) {
      spans.push(both)
    }

    if bar.span.end > earlier.span.end { furthest = at }
  }

  Minutes.of(spans)
}

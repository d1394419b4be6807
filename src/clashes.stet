// Divides the time that an assistant's drawings clash by which marks are clashing.
import ./bars { Bar, has_bar, marked }
import ./drawing { Mark }
import ./minutes { Minutes, Span }
import ./roster { Person }
import ./timeline { Timeline, has_mark, is_in_clash }

pub data Clash { span: Span, marks: List<Mark> }

// At this minute, the person's drawings have these marks and no others.
pub spec fn has_just(person: Person, minute: Int, marks: [Mark]) -> Bool {
  every mark: Mark { marks.has(mark) == has_mark(person, minute, mark) }
}

// The clash is an unbroken run of its marks, which goes as far as it can each way in `window`.
pub spec fn is_whole_clash(person: Person, clash: Clash, window: Span) -> Bool {
  (every minute in clash.span.start..clash.span.end {
    window.has(minute) and is_in_clash(person, minute) and has_just(person, minute, clash.marks)
  })
    and (clash.span.start == window.start
      or not has_just(person, clash.span.start - 1, clash.marks))
    and (clash.span.end == window.end or not has_just(person, clash.span.end, clash.marks))
}

// Each clash ends before the next one starts, so no minute is in two.
pub spec fn are_in_order(clashes: [Clash]) -> Bool {
  every i in 0..clashes.size {
    every j in 0..i { clashes[j].span.end <= clashes[i].span.start }
  }
}

pub spec fn is_listed(clashes: [Clash], minute: Int) -> Bool {
  any clash in clashes { clash.span.start <= minute < clash.span.end }
}

// The minutes at which any of an assistant's drawings has `mark`.
data Layer { mark: Mark, minutes: Minutes }

spec fn has_layer(layers: [Layer], minute: Int, mark: Mark) -> Bool {
  any layer in layers { layer.mark == mark and layer.minutes.has(minute) }
}

// Returns the whole of each clash that has a minute in `dates`.
pub fn touching(timeline: Timeline, dates: Span) -> List<Clash> {
  claim every clash in result {
    is_whole_clash(timeline.person, clash, timeline.window)
      and clash.span.start < dates.end
      and dates.start < clash.span.end
  }

  claim every minute in dates.start..dates.end {
    is_listed(result, minute) == timeline.clashing.has(minute)
  }

  claim are_in_order(result)

  if timeline.clashing.is_empty() { return [] }
  layers = layers_of(timeline.bars)
  var clashes = List<Clash>(), start = timeline.window.start
  while start < timeline.window.end {
    span = until_marks_change(layers, Span { start, end: timeline.window.end })
    if timeline.clashing.has_any_of(span) and span.overlap(dates) is not none {
      clashes.push(Clash { span, marks: marks_during(layers, span) })
    }

    start = span.end
  }

  clashes
}

fn layers_of(bars: [Bar]) -> List<Layer> {
  claim result.all_distinct(layer => layer.mark)
  claim every minute: Int, mark: Mark {
    has_layer(result, minute, mark) == has_bar(bars, minute, mark)
  }

  marks = Set.of(bars.map(bar => bar.mark)).keys()
  marks.map(mark => Layer { mark, minutes: marked(bars, mark) })
}

// Returns the first part of `span`, up to where a mark starts or ends.
fn until_marks_change(layers: [Layer], span: Span) -> Span {
  claim result.start == span.start and result.end <= span.end
  claim every layer in layers {
    every minute in result.start..result.end {
      layer.minutes.has(minute) == layer.minutes.has(span.start)
    }
  }

  claim result.end == span.end or any layer in layers {
    layer.minutes.has(result.end) != layer.minutes.has(span.start)
  }

  var part = span
  for layer in layers { part = layer.minutes.until_change(part) }
  part
}

fn marks_during(layers: [Layer], span: Span) -> List<Mark> {
  layers.filter_map(layer => if layer.minutes.has_any_of(span) { layer.mark } else { none })
}

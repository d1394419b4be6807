// Divides the time that an assistant's drawings clash by which marks are clashing.
import ./bars { marked }
import ./drawing { Mark }
import ./minutes { Minutes, Span }
import ./roster { Person }
import ./timeline { Timeline, assistant_has_mark, is_in_clash }

pub data Clash { span: Span, marks: List<Mark> }

// At this minute, the person's drawings have these marks and no others.
pub spec fn has_just(person: Person, minute: Int, marks: [Mark]) -> Bool {
  every mark: Mark { marks.has(mark) == assistant_has_mark(person, minute, mark) }
}

// The clash is an unbroken run of its marks, which goes as far as it can each way in `window`.
pub spec fn is_whole_clash(person: Person, clash: Clash, window: Span) -> Bool {
  (every minute in clash.span.start..clash.span.end {
    window.has(minute) and is_in_clash(person, minute) and has_just(person, minute, clash.marks)
  })
    and (clash.span.start == window.start
      or not has_just(person, clash.span.start - 1, clash.marks))
    and (clash.span.end == window.end or not has_just(person, clash.span.end, clash.marks))
}

// Each clash ends before the next one starts, so no minute is in two.
pub spec fn are_in_order(clashes: [Clash]) -> Bool {
  every i in 0..clashes.size {
    every j in 0..i { clashes[j].span.end <= clashes[i].span.start }
  }
}

pub spec fn is_listed(clashes: [Clash], minute: Int) -> Bool {
  any clash in clashes { clash.span.start <= minute < clash.span.end }
}

// The minutes at which any of an assistant's drawings has `mark`.
data Layer { mark: Mark, minutes: Minutes }

// There's a layer for each mark that the person has in `window`.
spec fn are_layers_of(layers: [Layer], person: Person, window: Span) -> Bool {
  (every layer in layers {
    every minute in window.start..window.end {
      layer.minutes.has(minute) == assistant_has_mark(person, minute, layer.mark)
    }
  })
    and every minute: Int, mark: Mark {
      if window.has(minute) and assistant_has_mark(person, minute, mark) {
        any layer in layers { layer.mark == mark }
      }
    }
}

// This minute's marks aren't those of the one before, or it's at an edge of `window`.
spec fn is_boundary(person: Person, minute: Int, window: Span) -> Bool {
  minute == window.start or minute == window.end or any mark: Mark {
    assistant_has_mark(person, minute - 1, mark) != assistant_has_mark(person, minute, mark)
  }
}

// Returns the whole of each clash that has a minute in `report_span`.
pub fn touching(timeline: Timeline, report_span: Span) -> List<Clash> {
  claim every clash in result {
    is_whole_clash(timeline.person, clash, timeline.window)
      and clash.span.start < report_span.end
      and report_span.start < clash.span.end
  }

  claim every minute in report_span.start..report_span.end {
    is_listed(result, minute) == timeline.clashing.has(minute)
  }

  claim are_in_order(result)

  if timeline.clashing.is_empty() { return [] }
  layers = layers_of(timeline)
  var clashes = List<Clash>(), start = timeline.window.start
  while start < timeline.window.end {
    // Each run starts where the marks change, which is why a clash is never cut short at its start.
    invariant timeline.window.start <= start
      and is_boundary(timeline.person, start, timeline.window)

    // The clashes so far are whole, and end before any that's still to come.
    invariant every clash in clashes {
      is_whole_clash(timeline.person, clash, timeline.window)
        and clash.span.start < report_span.end
        and report_span.start < clash.span.end <= start
    }

    // The clashes so far hold exactly the clashing minutes before `start`.
    invariant every minute in report_span.start..report_span.end {
      is_listed(clashes, minute) == (minute < start and timeline.clashing.has(minute))
    }

    run = next_run(timeline, layers, start)
    if timeline.clashing.has_any_of(run.span) and run.span.overlap(report_span) is not none {
      clashes.push(Clash { span: run.span, marks: run.marks })
    }

    start = run.span.end
  }

  clashes
}

fn layers_of(timeline: Timeline) -> List<Layer> {
  claim are_layers_of(result, timeline.person, timeline.window)

  marks = Set.of(timeline.bars.map(bar => bar.mark)).keys()
  marks.map(mark => Layer { mark, minutes: marked(timeline.bars, mark) })
}

// Minutes that all have the same marks. It's only a clash if there are several.
data Run { span: Span, marks: List<Mark> }

// Returns the marks at `start`, and how long they last.
fn next_run(timeline: Timeline, layers: [Layer], start: Int) -> Run {
  spec person = timeline.person
  spec window = timeline.window

  proved require are_layers_of(layers, person, window)
  proved require window.has(start) and is_boundary(person, start, window)

  claim result.span.start == start and result.span.end <= window.end
  claim is_boundary(person, result.span.end, window)
  claim every minute in start..result.span.end {
    timeline.clashing.has(minute) == timeline.clashing.has(start)
  }

  claim if timeline.clashing.has(start) {
    is_whole_clash(person, Clash { span: result.span, marks: result.marks }, window)
  }

  span = until_marks_change(layers, Span { start, end: timeline.window.end })
  marks = layers.filter_map(layer => if layer.minutes.has_any_of(span) { layer.mark } else { none })
  prove every mark: Mark {
    marks.has(mark) == any layer in layers { layer.mark == mark and layer.minutes.has(start) }
  }

  prove has_just(person, start, marks)
  prove every minute in start..span.end {
    every mark: Mark {
      assistant_has_mark(person, minute, mark) == assistant_has_mark(person, start, mark)
    }
  }

  prove every minute in start..span.end {
    is_in_clash(person, minute) == is_in_clash(person, start)
  }

  Run { span, marks }
}

// Returns the first part of `span`, up to where a mark starts or ends.
fn until_marks_change(layers: [Layer], span: Span) -> Span {
  claim result.start == span.start and result.end <= span.end
  claim every layer in layers {
    every minute in result.start..result.end {
      layer.minutes.has(minute) == layer.minutes.has(span.start)
    }
  }

  claim result.end == span.end or any layer in layers {
    layer.minutes.has(result.end) != layer.minutes.has(span.start)
  }

  var part = span
  for layer in layers { part = layer.minutes.until_change(part) }

  part
}

// Tells the gaps that clock changes have opened from those that were always in the drawings. It
// does so by placing the drawings again, on clocks that never change.
import ./bars { Bar, clashing, has_bar, marked, place, within_dates }
import ./calendar { minutes_per_day }
import ./coverage { Coverage }
import ./drawing { Drawing, Mark }
import ./minutes { Minutes, Span, is_in }
import ./period { Period }
import ./roster { Client, Person, Roster }
import ./zones { Zone }

// The drawing's mark at `minute`, if its clock had stayed as it was at `baseline`.
spec fn fixed_mark(drawing: Drawing, baseline: Int, minute: Int) -> Mark {
  drawing.mark_at(minute + drawing.zone.ahead_at(baseline))
}

// If every clock had stayed as it was at `baseline`, this drawing of the assistant's would have the
// letter at `minute`, and none of their others would clash with it.
spec fn would_cover(
  assistant: Person,
  drawing: Drawing,
  baseline: Int,
  letter: Char,
  minute: Int,
) -> Bool {
  fixed_mark(drawing, baseline, minute) == :client(letter) and every other in assistant.drawings {
    fixed_mark(other, baseline, minute) == :off
      or fixed_mark(other, baseline, minute) == :client(letter)
  }
}

// When the zone's clock would show what it really shows at `minute`, if it had stayed as it was at
// `baseline`.
spec fn same_local_time(zone: Zone, baseline: Int, minute: Int) -> Int {
  minute + zone.ahead_at(minute) - zone.ahead_at(baseline)
}

// Some drawing would cover the local time that the client's real clock shows at `minute`, if every
// clock had stayed as it was on that drawing's date.
pub spec fn would_be_staffed(client: Client, roster: Roster, period: Period, minute: Int) -> Bool {
  any assistant in roster.assistants {
    any drawing in assistant.drawings {
      any baseline: Int {
        period.is_baseline(drawing, roster, baseline)
          and would_cover(
            assistant,
            drawing,
            baseline,
            client.letter,
            same_local_time(client.person.zone, baseline, minute),
          )
      }
    }
  }
}

// One drawing's bars, and its assistant's clashes, on clocks that stay as they are at `baseline`.
data Placing { baseline: Int, bars: List<Bar>, clashing: Minutes }

spec fn Placing.covers(self, letter: Char, minute: Int) -> Bool {
  has_bar(@bars, minute, :client(letter)) and not @clashing.has(minute)
}

// Returns, for each client, the uncovered minutes whose local times would have been covered if
// no clock had changed since a drawing's date.
pub fn new_gaps(roster: Roster, period: Period, actual: [Coverage]) -> List<Minutes> {
  claim result.size == actual.size
  claim every at, coverage in actual {
    every minute in period.window.start..period.window.end {
      result[at].has(minute)
        == (coverage.uncovered.has(minute)
          and would_be_staffed(coverage.client, roster, period, minute))
    }
  }

  // An offset is less than a day, so a local time is less than two days from where it would be.
  window = Span {
    start: period.window.start - 2 * minutes_per_day,
    end: period.window.end + 2 * minutes_per_day,
  }

  zones = roster.zones()
  var placings = List<Placing>()
  for assistant in roster.assistants {
    for drawing in assistant.drawings {
      baseline = period.baseline_of(drawing, roster, zones) else continue
      placings.push(Placing.of(assistant, drawing, baseline, window))
    }
  }

  actual.map(coverage => {
    coverage.uncovered.shared_with(staffed_by(placings, coverage.client, period.window))
  })
}

fn Placing.of(assistant: Person, drawing: Drawing, baseline: Int, window: Span) -> Placing {
  claim result.baseline == baseline
  claim every minute in window.start..window.end {
    every letter: Char {
      result.covers(letter, minute) == would_cover(assistant, drawing, baseline, letter, minute)
    }
  }

  offset = drawing.zone.offset_at(baseline)
  span = within_dates(drawing, window, offset, window.start + offset)
    else return Placing { baseline, bars: [], clashing: Minutes.of([]) }
  every_bar = assistant.drawings.flat_map(each => fixed_bars(each, baseline, span))
  Placing { baseline, bars: fixed_bars(drawing, baseline, span), clashing: clashing(every_bar) }
}

fn fixed_bars(drawing: Drawing, baseline: Int, window: Span) -> List<Bar> {
  claim every minute: Int, mark: Mark {
    has_bar(result, minute, mark)
      == (window.has(minute) and mark != :off and fixed_mark(drawing, baseline, minute) == mark)
  }

  offset = drawing.zone.offset_at(baseline)
  place(drawing, window, offset, window.start + offset)
}

// Returns the real minutes whose local times are covered in any of the placings.
fn staffed_by(placings: [Placing], client: Client, window: Span) -> Minutes {
  spec zone = client.person.zone

  claim every minute in window.start..window.end {
    result.has(minute)
      == (zone.has_clock_at(minute) and any placing in placings {
        placing.covers(client.letter, same_local_time(zone, placing.baseline, minute))
      })
  }

  var spans = List<Span>()
  for at, placing in placings {
    invariant every minute in window.start..window.end {
      is_in(minute, spans)
        == (zone.has_clock_at(minute) and any done in placings[..at] {
          done.covers(client.letter, same_local_time(zone, done.baseline, minute))
        })
    }

    fixed = marked(placing.bars, :client(client.letter)).without(placing.clashing)
    if fixed.is_empty() { continue }
    spans.extend(at_same_local_times(fixed, client.person.zone, placing.baseline, window).runs)
  }

  Minutes.of(spans)
}

// Returns the minutes at which the zone's real clock shows what its fixed one shows in `fixed`.
fn at_same_local_times(fixed: Minutes, zone: Zone, baseline: Int, window: Span) -> Minutes {
  claim every minute in window.start..window.end {
    result.has(minute)
      == (zone.has_clock_at(minute) and fixed.has(same_local_time(zone, baseline, minute)))
  }

  var spans = List<Span>()
  stretches = zone.stretches_in(window)
  for at, stretch in stretches {
    invariant every minute: Int {
      is_in(minute, spans) == any done in stretches[..at] {
        done.span.has(minute) and fixed.has(minute + done.offset - zone.ahead_at(baseline))
      }
    }

    ahead = stretch.offset - zone.offset_at(baseline)
    spans.append(moved_back(fixed, stretch.span, ahead))
  }

  Minutes.of(spans)
}

// Returns the minutes of `span` that are `ahead` minutes before one of the set's.
fn moved_back(set: Minutes, span: Span, ahead: Int) -> List<Span> {
  claim every minute: Int {
    is_in(minute, result) == (span.has(minute) and set.has(minute + ahead))
  }

  runs = set.within(span.moved_by(ahead)).runs
  moved = runs.map(run => run.moved_by(-ahead))
  prove every minute: Int { is_in(minute, moved) == is_in(minute + ahead, runs) }
  moved
}

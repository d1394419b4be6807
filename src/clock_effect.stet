// Tells the gaps that clock changes have opened from those that were always in the drawings. It
// does so by placing the drawings again, on clocks that never change.
import ./bars { Bar, clashing, extent, has_bar, marked, place }
import ./calendar { minutes_per_day }
import ./coverage { Coverage, is_needed }
import ./drawing { Drawing, Mark }
import ./minutes { Minutes, Span, is_in }
import ./period { Period }
import ./roster { Client, Person, Roster }
import ./zones { Zone }

// How far past a report's window "due to clocks" looks. It crosses between the timeline and a clock
// four times, and each crossing moves by an offset, which is less than a day.
const crossing = minutes_per_day

// From a minute to the client's reading of it, and back to the minute at which their clock would
// show that if it had never changed.
const fixed_minute_reach = 2 * crossing

// From there to a drawing's reading, to find its mark.
const reading_reach = fixed_minute_reach + crossing

// From there to the real minute that gets to that reading, to find whether leave took the mark.
pub const leave_reach = reading_reach + crossing

// What the drawing's clock would show at `minute`, if it had stayed as it was at `baseline`.
spec fn fixed_reading(drawing: Drawing, baseline: Int, minute: Int) -> Int {
  minute + drawing.zone.ahead_at(baseline)
}

spec fn fixed_mark(drawing: Drawing, baseline: Int, minute: Int) -> Mark {
  drawing.mark_at(fixed_reading(drawing, baseline, minute))
}

// If every clock had stayed as it was at `baseline`, this drawing of the assistant's would have the
// letter at `minute`, and none of their others would clash with it.
spec fn would_cover(
  assistant: Person,
  drawing: Drawing,
  baseline: Int,
  letter: Char,
  minute: Int,
) -> Bool {
  fixed_mark(drawing, baseline, minute) == :client(letter) and every other in assistant.drawings {
    fixed_mark(other, baseline, minute) == :off
      or fixed_mark(other, baseline, minute) == :client(letter)
  }
}

// When the zone's clock would show what it really shows at `minute`, if it had stayed as it was at
// `baseline`.
spec fn same_local_time(zone: Zone, baseline: Int, minute: Int) -> Int {
  minute + zone.ahead_at(minute) - zone.ahead_at(baseline)
}

// One of the assistant's drawings was made for the clocks at `baseline`, and on those it would
// cover `minute`.
spec fn is_planned(
  assistant: Person,
  roster: Roster,
  period: Period,
  baseline: Int,
  letter: Char,
  minute: Int,
) -> Bool {
  opaque
  any drawing in assistant.drawings {
    period.is_baseline(drawing, roster, baseline)
      and would_cover(assistant, drawing, baseline, letter, minute)
  }
}

// Some drawing would cover the local time that the client's real clock shows at `minute`, if every
// clock had stayed as it was on that drawing's date.
pub spec fn would_be_staffed(client: Client, roster: Roster, period: Period, minute: Int) -> Bool {
  zone = client.person.zone
  any baseline: Int {
    any assistant in roster.assistants {
      is_planned(
        assistant,
        roster,
        period,
        baseline,
        client.letter,
        same_local_time(zone, baseline, minute),
      )
    }
  }
}

// The reading is one whose mark could decide what's due to clocks in `window`. This is what the
// claims ask of `reading_reach`, so it doesn't use that.
pub spec fn is_in_reach(reading: Int, window: Span) -> Bool {
  window.start - 3 * 1440 <= reading < window.end + 3 * 1440
}

// For a minute of `window`, `would_be_staffed` asks a drawing only for a reading that's in reach.
pub proof fn looks_no_further(client: Client, drawing: Drawing, baseline: Int, window: Span) {
  claim every minute in window.start..window.end {
    is_in_reach(
      fixed_reading(drawing, baseline, same_local_time(client.person.zone, baseline, minute)),
      window,
    )
  }
}

// The bars of an assistant's drawings that were made for the clocks at `baseline`, and where any of
// their drawings would clash with those, if every clock stayed that way.
data Placing { baseline: Int, bars: List<Bar>, clashing: Minutes }

spec fn Placing.covers(self, letter: Char, minute: Int) -> Bool {
  has_bar(@bars, minute, :client(letter)) and not @clashing.has(minute)
}

spec fn is_covered(placings: [Placing], baseline: Int, letter: Char, minute: Int) -> Bool {
  any placing in placings {
    placing.baseline == baseline and placing.covers(letter, minute)
  }
}

// Returns, for each client, the uncovered minutes whose local times would have been covered if
// no clock had changed since a drawing's date.
pub fn due_to_clocks(roster: Roster, period: Period, actual: [Coverage]) -> List<Minutes> {
  proved require every coverage in actual {
    every minute in period.window.start..period.window.end {
      if coverage.uncovered.has(minute) { is_needed(coverage.client, minute) }
    }
  }

  claim result.size == actual.size
  claim every at, coverage in actual {
    every minute in period.window.start..period.window.end {
      result[at].has(minute)
        == (coverage.uncovered.has(minute)
          and would_be_staffed(coverage.client, roster, period, minute))
    }
  }

  window = Span {
    start: period.window.start - fixed_minute_reach,
    end: period.window.end + fixed_minute_reach,
  }

  placings = every_placing(roster, period, window)
  actual.map(coverage => {
    staffed = staffed_by(placings, coverage.client, period.window)
    spec zone = coverage.client.person.zone

    prove every minute in period.window.start..period.window.end {
      staffed.has(minute)
        == (zone.has_clock_at(minute) and would_be_staffed(coverage.client, roster, period, minute))
    }

    prove every minute in period.window.start..period.window.end {
      if coverage.uncovered.has(minute) { zone.has_clock_at(minute) }
    }

    coverage.uncovered.shared_with(staffed)
  })
}

fn every_placing(roster: Roster, period: Period, window: Span) -> List<Placing> {
  claim every minute in window.start..window.end {
    every baseline: Int, letter: Char {
      is_covered(result, baseline, letter, minute) == any assistant in roster.assistants {
        is_planned(assistant, roster, period, baseline, letter, minute)
      }
    }
  }

  zones = roster.zones()
  var placings = List<Placing>()
  for at, assistant in roster.assistants {
    invariant every minute in window.start..window.end {
      every baseline: Int, letter: Char {
        is_covered(placings, baseline, letter, minute) == any done in roster.assistants[..at] {
          is_planned(done, roster, period, baseline, letter, minute)
        }
      }
    }

    placings.append(placings_of(assistant, roster, period, zones, window))
  }

  placings
}

// Drawings that were made for the same clocks are placed together.
fn placings_of(
  assistant: Person,
  roster: Roster,
  period: Period,
  zones: [Zone],
  window: Span,
) -> List<Placing> {
  proved require every zone: Zone { zones.has(zone) == roster.uses_zone(zone) }

  claim every minute in window.start..window.end {
    every baseline: Int, letter: Char {
      is_covered(result, baseline, letter, minute)
        == is_planned(assistant, roster, period, baseline, letter, minute)
    }
  }

  baselines = assistant.drawings.map(drawing => period.baseline_of(drawing, roster, zones))
  prove every at, drawing in assistant.drawings {
    every baseline: Int {
      (baselines[at] == baseline) == period.is_baseline(drawing, roster, baseline)
    }
  }

  distinct = Set.of(baselines.filter_map(baseline => baseline)).keys()
  prove every each in baselines {
    if each is some(baseline) { distinct.has(baseline) }
  }

  distinct.map(baseline => Placing.of(assistant, baselines, baseline, window))
}

fn Placing.of(assistant: Person, baselines: [Int?], baseline: Int, window: Span) -> Placing {
  proved require baselines.size == assistant.drawings.size

  claim result.baseline == baseline
  claim every minute in window.start..window.end {
    every letter: Char {
      result.covers(letter, minute) == any at, drawing in assistant.drawings {
        baselines[at] == baseline and would_cover(assistant, drawing, baseline, letter, minute)
      }
    }
  }

  bars = fixed_bars(assistant.drawings, baselines.map(each => each == baseline), baseline, window)
  span = extent(bars) else return Placing { baseline, bars, clashing: Minutes.of([]) }
  others = fixed_bars(assistant.drawings, baselines.map(each => each != baseline), baseline, span)
  every_bar = bars + others
  prove every minute: Int, mark: Mark {
    if span.has(minute) and window.has(minute) {
      has_bar(every_bar, minute, mark)
        == (mark != :off
          and any drawing in assistant.drawings { fixed_mark(drawing, baseline, minute) == mark })
    }
  }

  Placing { baseline, bars, clashing: clashing(every_bar) }
}

// Places the chosen drawings on clocks that stay as they are at `baseline`.
fn fixed_bars(drawings: [Drawing], is_chosen: [Bool], baseline: Int, window: Span) -> List<Bar> {
  proved require is_chosen.size == drawings.size

  claim every minute: Int, mark: Mark {
    has_bar(result, minute, mark)
      == (window.has(minute) and mark != :off and any at, drawing in drawings {
        is_chosen[at] and fixed_mark(drawing, baseline, minute) == mark
      })
  }

  var bars = List<Bar>()
  for at, drawing in drawings {
    if not is_chosen[at] { continue }
    offset = drawing.zone.offset_at(baseline)
    bars.append(place(drawing, window, offset, window.start + offset))
  }

  bars
}

// Returns the real minutes whose local times are covered in any of the placings.
fn staffed_by(placings: [Placing], client: Client, window: Span) -> Minutes {
  spec zone = client.person.zone

  claim every minute in window.start..window.end {
    result.has(minute)
      == (zone.has_clock_at(minute) and any baseline: Int {
        is_covered(placings, baseline, client.letter, same_local_time(zone, baseline, minute))
      })
  }

  var spans = List<Span>()
  for at, placing in placings {
    invariant every minute in window.start..window.end {
      is_in(minute, spans)
        == (zone.has_clock_at(minute) and any done in placings[..at] {
          done.covers(client.letter, same_local_time(zone, done.baseline, minute))
        })
    }

    fixed = marked(placing.bars, :client(client.letter)).without(placing.clashing)
    if fixed.is_empty() { continue }
    spans.extend(at_same_local_times(fixed, client.person.zone, placing.baseline, window).runs)
  }

  Minutes.of(spans)
}

// Returns the minutes at which the zone's real clock shows what its fixed one shows in `fixed`.
fn at_same_local_times(fixed: Minutes, zone: Zone, baseline: Int, window: Span) -> Minutes {
  claim every minute in window.start..window.end {
    result.has(minute)
      == (zone.has_clock_at(minute) and fixed.has(same_local_time(zone, baseline, minute)))
  }

  var spans = List<Span>()
  stretches = zone.stretches_in(window)
  for at, stretch in stretches {
    invariant every minute: Int {
      is_in(minute, spans) == any done in stretches[..at] {
        done.span.has(minute) and fixed.has(minute + done.offset - zone.ahead_at(baseline))
      }
    }

    ahead = stretch.offset - zone.offset_at(baseline)
    spans.append(fixed.moved_back(stretch.span, ahead))
  }

  Minutes.of(spans)
}

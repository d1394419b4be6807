// Tells the gaps that clock changes have opened from those that were always in the drawings. It
// does so by placing the drawings again, on clocks that never change.
import ./calendar { minutes_per_day }
import ./coverage { Coverage, is_needed }
import ./drawing { Mark }
import ./minutes { Minutes, Span, is_in }
import ./period { Period }
import ./roster { Client, Person, Roster }
import ./timeline { Timeline, is_doing, is_drawn }
import ./zones { Stretch, Zone }

// What the person would be doing at `minute`, if their clock had stayed as it was at `baseline`.
spec fn fixed_mark(person: Person, baseline: Int, minute: Int) -> Mark {
  person.drawing.mark_at(minute + person.zone.ahead_at(baseline))
}

// If every clock had stayed as it was at `baseline`, someone would be working for the client at the
// local time that the client's real clock shows at `minute`.
pub spec fn would_be_staffed(
  client: Client,
  assistants: [Person],
  baseline: Int,
  minute: Int,
) -> Bool {
  zone = client.person.zone
  unchanged = minute + zone.ahead_at(minute) - zone.ahead_at(baseline)
  any assistant in assistants {
    fixed_mark(assistant, baseline, unchanged) == :client(client.letter)
  }
}

// Returns, for each client, the uncovered minutes whose local times would have been covered if
// every clock had stayed as it was at the period's baseline.
pub fn new_gaps(roster: Roster, period: Period, actual: [Coverage]) -> List<Minutes> {
  proved require every coverage in actual {
    every minute in period.window.start..period.window.end {
      if coverage.uncovered.has(minute) { is_needed(coverage.client, minute) }
    }
  }

  claim result.size == actual.size
  claim every at, coverage in actual {
    every minute in period.window.start..period.window.end {
      result[at].has(minute)
        == (coverage.uncovered.has(minute)
          and would_be_staffed(coverage.client, roster.assistants, period.baseline, minute))
    }
  }

  // An offset is less than a day, so a local time is less than two days from where it would be.
  window = Span {
    start: period.window.start - 2 * minutes_per_day,
    end: period.window.end + 2 * minutes_per_day,
  }

  clients = actual.map(coverage => coverage.client)
  always_uncovered = gaps_on_fixed_clocks(clients, roster.assistants, period.baseline, window)
  List.filled_by(actual.size, at => {
    zone = clients[at].person.zone
    actual[at].uncovered.without(at_same_local_times(always_uncovered[at], zone, period))
  })
}

// Returns each client's uncovered minutes, on clocks that stay as they are at `baseline`.
fn gaps_on_fixed_clocks(
  clients: [Client],
  assistants: [Person],
  baseline: Int,
  window: Span,
) -> List<Minutes> {
  claim result.size == clients.size
  claim every at, client in clients {
    every minute in window.start..window.end {
      result[at].has(minute)
        == (fixed_mark(client.person, baseline, minute) == :client(client.letter)
          and not any assistant in assistants {
            fixed_mark(assistant, baseline, minute) == :client(client.letter)
          })
    }
  }

  timelines = fixed_timelines(assistants, baseline, window)
  clients.map(client => {
    fixed = Client { ..client, person: with_fixed_clock(client.person, baseline, window) }
    Coverage.of(fixed, timelines, window).uncovered
  })
}

fn fixed_timelines(people: [Person], baseline: Int, window: Span) -> List<Timeline> {
  claim every timeline in result { timeline.window == window }
  claim every minute in window.start..window.end {
    every mark: Mark {
      (any timeline in result { is_doing(timeline.person, minute, mark) })
        == any person in people { fixed_mark(person, baseline, minute) == mark }
    }
  }

  people.map(person => Timeline(with_fixed_clock(person, baseline, window), window))
}

fn with_fixed_clock(person: Person, baseline: Int, window: Span) -> Person {
  claim every minute in window.start..window.end {
    every mark: Mark {
      is_drawn(result, minute, mark) == (fixed_mark(person, baseline, minute) == mark)
        and is_doing(result, minute, mark) == is_drawn(result, minute, mark)
    }
  }

  stretch = Stretch { span: window, offset: person.zone.offset_at(baseline) }
  Person { ..person, zone: Zone(person.zone.name, stretch) }
}

// Returns the minutes at which the zone's real clock shows what its fixed one shows in `fixed`.
fn at_same_local_times(fixed: Minutes, zone: Zone, period: Period) -> Minutes {
  claim every minute in period.window.start..period.window.end {
    result.has(minute)
      == (zone.has_clock_at(minute)
        and fixed.has(minute + zone.ahead_at(minute) - zone.ahead_at(period.baseline)))
  }

  var spans = List<Span>()
  stretches = zone.stretches_in(period.window)
  for at, stretch in stretches {
    invariant every minute: Int {
      is_in(minute, spans) == any done in stretches[..at] {
        done.span.has(minute) and fixed.has(minute + done.offset - zone.ahead_at(period.baseline))
      }
    }

    ahead = stretch.offset - zone.offset_at(period.baseline)
    spans.append(moved_back(fixed, stretch.span, ahead))
  }

  Minutes.of(spans)
}

// Returns the minutes of `span` that are `ahead` minutes before one of the set's.
fn moved_back(set: Minutes, span: Span, ahead: Int) -> List<Span> {
  claim every minute: Int {
    is_in(minute, result) == (span.has(minute) and set.has(minute + ahead))
  }

  runs = set.within(span.moved_by(ahead)).runs
  moved = runs.map(run => run.moved_by(-ahead))
  prove every minute: Int { is_in(minute, moved) == is_in(minute + ahead, runs) }
  moved
}

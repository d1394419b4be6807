// Tells the gaps that clock changes have opened from those that were always in the drawings. It
// does so by placing the drawings again, on clocks that never change.
import ./calendar { minutes_per_day }
import ./coverage { Coverage }
import ./minutes { Minutes, Span }
import ./period { Period }
import ./roster { Client, Person, Roster }
import ./timeline { Timeline }
import ./zones { Stretch, Zone }

// Returns, for each client, the uncovered minutes whose local times would have been covered if
// every clock had stayed as it was at the period's baseline.
pub fn new_gaps(roster: Roster, period: Period, actual: [Coverage]) -> List<Minutes> {
  // An offset is less than a day, so a local time is less than two days from where it would be.
  window = Span {
    start: period.window.start - 2 * minutes_per_day,
    end: period.window.end + 2 * minutes_per_day,
  }

  assistants = roster.assistants.map(assistant => {
    Timeline(with_fixed_clock(assistant, period.baseline, window), window)
  })

  actual.map(coverage => {
    person = coverage.client.person
    client = Client { ..coverage.client, person: with_fixed_clock(person, period.baseline, window) }
    always_uncovered = Coverage.of(client, assistants, window).uncovered
    coverage.uncovered.without(at_same_local_times(always_uncovered, person.zone, period))
  })
}

fn with_fixed_clock(person: Person, baseline: Int, window: Span) -> Person {
  stretch = Stretch { span: window, offset: person.zone.offset_at(baseline) }
  Person { ..person, zone: Zone(person.zone.name, stretch) }
}

// Returns the minutes at which the zone's real clock shows what its fixed one shows in `fixed`.
fn at_same_local_times(fixed: Minutes, zone: Zone, period: Period) -> Minutes {
  var spans = List<Span>()
  for stretch in zone.stretches_in(period.window) {
    ahead = stretch.offset - zone.offset_at(period.baseline)
    for run in fixed.within(stretch.span.moved_by(ahead)).runs { spans.push(run.moved_by(-ahead)) }
  }

  Minutes.of(spans)
}

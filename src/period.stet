// The part of the timeline that a report is about.
import ./calendar { Days, minutes_per_day }
import ./drawing { Drawing }
import ./minutes { Span }
import ./roster { Person, Roster }
import ./zones { Zone }

// `days` are dates in the agency's zone, and `span` is their minutes. `window` has a margin on each
// side, so that a shift or a gap that crosses an edge can be shown whole, and so that a rest
// of under `least_rest` minutes is seen even if it began before the first date. The
// clocks at the minute `baseline` are those that the strips were drawn for, unless their drawing
// starts later.
pub data Period { days: Days, span: Span, window: Span, least_rest: Size, baseline: Int }
  where window.start <= span.start - least_rest, span.end < window.end

pub type Unplaceable = beyond_table | drawn_beyond_table | no_minutes

pub fn Period.of(roster: Roster, days: Days, least_rest: Size) -> Period {
  spec zone = roster.zone
  spec drawn = roster.drawn else days.first

  // A report ends at the minute that the next day's starts, so no minute is in both or in neither.
  claim if succeeds {
    zone.starts_day_at(days.first, result.span.start)
      and zone.starts_day_at(days.last + 1, result.span.end)
  }

  claim if succeeds { result.days == days and result.least_rest == least_rest }

  // Shifts and gaps are followed for a day past each edge, and rests for as long as they can be
  // short.
  claim if succeeds {
    result.window.start == result.span.start - max(least_rest, 1440)
      and result.window.end == result.span.end + 1440
  }

  claim if succeeds { zone.starts_day_at(drawn, result.baseline) }
  claim if succeeds {
    are_clocks_known(roster, result.window.start, result.window.end)
  }

  claim if succeeds {
    are_clocks_known(roster, result.baseline, result.baseline + 1)
  }

  // Dates aren't refused if the table has all that they need.
  claim every start: Int, end: Int, baseline: Int {
    if zone.starts_day_at(days.first, start)
        and zone.starts_day_at(days.last + 1, end)
        and zone.starts_day_at(drawn, baseline)
        and start < end
        and are_clocks_known(roster, start - max(least_rest, 1440), end + 1440)
        and are_clocks_known(roster, baseline, baseline + 1) {
      succeeds
    }
  }

  start = roster.zone.start_of_day(days.first) else fail Unplaceable.beyond_table
  end = roster.zone.start_of_day(days.last + 1) else fail Unplaceable.beyond_table

  // A zone that crosses the date line skips a whole day.
  span = Span.between(start, end) else fail Unplaceable.no_minutes
  window = Span { start: start - max(least_rest, minutes_per_day), end: end + minutes_per_day }
  zones = roster.zones()
  if not zones.all(zone => zone.knows(window)) { fail Unplaceable.beyond_table }

  baseline =
    roster.zone.start_of_day(roster.drawn else days.first) else fail Unplaceable.drawn_beyond_table
  if not zones.all(zone => zone.knows(Span { start: baseline, end: baseline + 1 })) {
    fail Unplaceable.drawn_beyond_table
  }

  Period { days, span, window, least_rest, baseline }
}

// The drawing was made for the clocks at `minute`. Summer hours are drawn for summer clocks, so a
// `from` that's later than `drawn` stands in for it. If the table ends before that date starts,
// there's no such minute.
pub spec fn Period.is_baseline(self, drawing: Drawing, roster: Roster, minute: Int) -> Bool {
  if drawing.days.from is some(from) and from > (roster.drawn else @days.first) {
    roster.zone.starts_day_at(from, minute) and are_clocks_known(roster, minute, minute + 1)
  } else {
    minute == @baseline
  }
}

// `zones` are the roster's, which take too long to collect again for each drawing.
pub fn Period.baseline_of(self, drawing: Drawing, roster: Roster, zones: [Zone]) -> Int? {
  proved require every zone: Zone { zones.has(zone) == roster.uses_zone(zone) }

  claim every minute: Int { (result == minute) == @is_baseline(drawing, roster, minute) }

  from = drawing.days.from else return @baseline
  if from <= (roster.drawn else @days.first) { return @baseline }
  start = try roster.zone.start_of_day(from)
  proof zones_have_every_clock(roster, zones, start, start + 1)
  if zones.all(zone => zone.knows(Span { start, end: start + 1 })) { start } else { none }
}

proof fn zones_have_every_clock(roster: Roster, zones: [Zone], start: Int, end: Int) {
  require every zone: Zone { zones.has(zone) == roster.uses_zone(zone) }

  claim are_clocks_known(roster, start, end)
    == every zone in zones { is_clock_known(zone, start, end) }
}

spec fn are_clocks_known(roster: Roster, start: Int, end: Int) -> Bool {
  is_clock_known(roster.zone, start, end)
    and (every client in roster.clients { are_own_clocks_known(client.person, start, end) })
    and (every assistant in roster.assistants { are_own_clocks_known(assistant, start, end) })
}

spec fn are_own_clocks_known(person: Person, start: Int, end: Int) -> Bool {
  is_clock_known(person.zone, start, end)
    and every drawing in person.drawings { is_clock_known(drawing.zone, start, end) }
}

spec fn is_clock_known(zone: Zone, start: Int, end: Int) -> Bool {
  every minute in start..end { zone.has_clock_at(minute) }
}

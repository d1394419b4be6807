// Writes times and lengths of time for a report.
import ./calendar
import ./minutes { Span }
import ./zones { Zone }

// As in "7h30".
pub fn length_text(minutes: Int) -> Text { "{minutes / 60}h{(minutes % 60).zero_pad(2)}" }

// Writes a span in a zone's local time, as in "Mon 2027-03-15 22:00 to Tue 06:00". The times get
// their offsets if the clock changes between them, or shows either of them twice. Nothing is known
// of what's outside `window`, so a span that reaches its edge may really be longer.
pub fn span_text(zone: Zone, span: Span, window: Span) -> Text {
  last = span.end - 1
  start_offset = zone.offset_at(span.start)
  end_offset = zone.offset_at(last)
  var start = calendar.reading_text(span.start + start_offset)
  var end = end_text(calendar.day_of(span.start + start_offset), span.end + end_offset)
  if zone.changes_during(span) or zone.is_repeated(span.start) or zone.is_repeated(last) {
    start.add(" ({calendar.offset_text(start_offset)})")
    end.add(" ({calendar.offset_text(end_offset)})")
  }

  if span.start == window.start { start.add(" or earlier") }
  if span.end == window.end { end.add(" or later") }
  "{start} to {end}"
}

// Leaves out as much of the date as the start makes plain. Midnight is 24:00 on the day before.
fn end_text(start_day: Int, end: Int) -> Text {
  day = calendar.day_of(end - 1)
  time = calendar.time_text(end - calendar.midnight(day))
  match day - start_day {
    0 => time
    1 => "{calendar.weekday_names[calendar.weekday(day)]} {time}"
    else => "{calendar.day_text(day)} {time}"
  }
}

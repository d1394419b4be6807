// Reads the table of clock changes:
//
//     dates 2027-01-01 to 2027-12-31
//     zone New_York -05:00
//     2027-03-14 02:00 -04:00
import ./calendar { Days, Offset }
import ./minutes { Span }
import ./source { File, Line, Mistake }
import ./zones { Stretch, Zone }

// `days` are the dates for which the table lists every change. Without them, a table that had run
// out would look like one whose clocks had stopped changing.
pub data ClockTable { days: Days, zones: Map<Text, Zone> }

const dates_hint = "a clock table starts with a line such as `dates 2027-01-01 to 2027-12-31`"

pub fn parse(file: File) -> ClockTable {
  lines = file.lines()
  first = lines.first() else fail Mistake { message: "{file.name}: {dates_hint}" }
  days = parse_dates(first) else fail first.mistake(dates_hint)

  var zones = List<Zone>()
  for line in lines[1..] {
    if line.words() is ["zone", ..] {
      zone = parse_zone(line, days)
      if zones.any(other => other.name == zone.name) {
        fail line.mistake("the zone {zone.name} is already in the table")
      }

      zones.push(zone)
    } else {
      if zones.is_empty() { fail line.mistake(zone_hint) }
      add_change(edit zones[zones.size - 1], line)
    }
  }

  ClockTable { days, zones: Map.of(zones, zone => (zone.name, zone)) }
}

fn parse_dates(line: Line) -> Days? {
  ["dates", first, "to", last] = line.words() else return none
  Days.from_to(try calendar.parse_day(first), try calendar.parse_day(last))
}

const zone_hint = "expected a zone and its offset, such as `zone Manila +08:00`"

fn parse_zone(line: Line, days: Days) -> Zone {
  ["zone", name, offset_text] = line.words() else fail line.mistake(zone_hint)
  offset = calendar.parse_offset(offset_text) else fail line.mistake(zone_hint)
  span = Span {
    start: calendar.midnight(days.first) - offset,
    end: calendar.midnight(days.last + 1) - offset,
  }

  Zone(name, Stretch { span, offset })
}

fn add_change(edit zone: Zone, line: Line) {
  (reading, offset) = parse_change(line)
    else fail line.mistake("expected a zone, or a change such as `2027-03-14 02:00 -04:00`")
  if offset == zone.stretches[zone.stretches.size - 1].offset {
    fail line.mistake(
      "{zone.name} is already at {calendar.offset_text(offset)}: give the new offset"
    )
  }

  if not zone.add_change(reading, offset) {
    fail line.mistake("a change has to be inside the table's dates, and after the one above it")
  }
}

fn parse_change(line: Line) -> (Int, Offset)? {
  [date, time, offset] = line.words() else return none
  reading = calendar.midnight(try calendar.parse_day(date)) + (try calendar.parse_time(time))
  (reading, try calendar.parse_offset(offset))
}

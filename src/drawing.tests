import random
import ./samples { clocks, file, utc }

fn drawn(text: Str) -> Drawing {
  lines = file("heading\n{text}").lines()
  marks = Map.of_pairs([('A', Mark.client('A')), ('Ñ', Mark.client('Ñ')), ('~', Mark.on_break)])
  parse(
    lines[1],
    lines[2..],
    Legend { marks, hint: "is unknown" },
    clocks().zones["London"],
    OpenDays {},
  )
}

// 2027-03-15 is a Monday.
test "a mark lasts from its column's time to the next column's" {
  drawing = drawn("""
        6   8   10
    Mon .ÑA ~A
    """)
  expect drawing.stroke_at(utc("2027-03-15 06:29")).mark == :off
  expect drawing.stroke_at(utc("2027-03-15 06:30")).mark == :client('Ñ')
  expect drawing.stroke_at(utc("2027-03-15 07:29")).mark == :client('A')
  expect drawing.stroke_at(utc("2027-03-15 07:30")).mark == :off
  expect drawing.stroke_at(utc("2027-03-15 08:00")).mark == :on_break
  expect drawing.stroke_at(utc("2027-03-15 09:00")).mark == :off
  expect drawing.stroke_at(utc("2027-03-16 07:00")).mark == :off
}

test "a ruler that passes midnight goes on into the next day" {
  drawing = drawn("""
        22 23 0  1
    Sun ...AAAAAA
    """)
  expect drawing.stroke_at(utc("2027-03-15 00:59")).mark == :client('A')
  expect drawing.stroke_at(utc("2027-03-14 00:59")).mark == :off
}

test "a run of days may pass Sunday, and a date replaces its weekday" {
  drawing = drawn("""
               0 6 12
    fri-Tue    ..AA
    2027-03-16
    2027-03-18 ..A
    """)
  days =
    List.filled_by(9, day => drawing.stroke_at(utc("2027-03-15 06:00") + day * 1440).mark != :off)
  expect days == [true, false, false, true, true, true, true, true, true]
}

fn refusal(text: Str) -> Text {
  _ = drawn(text) catch e { return e.message }
  "accepted"
}

test refusal {
  "    1 2\n    3 4"                       => "f:3: a drawing has only one ruler"
  "    1 2\nMon AAAA.."                    => "accepted"
  "    1 2\nMon AAAAA"                     => "f:3: `A` in column 9 is past the end of the ruler"
  "    1 2\nMon Aa"                        => "f:3: `a` in column 6 is unknown"
  "    1 2\nMon\tAA"                       => "f:3: line up a drawing with spaces, not tabs"
  "        1 2\nMon-Fri A\nWed"            => "f:4: Wed is drawn twice"
  "           1 2\n2027-03-15\n2027-03-15" => "f:4: 2027-03-15 is drawn twice"
}

test "a strip needs a day, which ends before the ruler starts" {
  label = each("Mon AAA", "Mon-Fri A", "2027-03-15", "      AA", "Lunes", "Mon-")
  expect refusal("      1 2\n{label}") == "f:3: {label_hint}"
}

test "a mark that's left of the ruler is refused, however many bytes its letter takes" {
  expect refusal("     1 2\nMon {each("AAA", "ÑÑÑ", "Ñ")}") == "f:3: {label_hint}"
}

const day_names: [Str; 7] = ["Mon", "Tue", "Wed", "Thu", "Fri", "Sat", "Sun"]

test "under any ruler, each mark is placed at its hour or the drawing is refused" (seed: u64) {
  var rng = random.new(seed)
  (first_hour, step, spacing) = (rng.below(24), 1 + rng.below(12), 3 + rng.below(6))
  (hour_count, indent) = (2 + rng.below(24 / step), 9 + rng.below(4))
  var text = " ".repeat(indent)
  for at in 0..hour_count { text.add("{(first_hour + at * step) % 24}".pad_end(spacing)) }

  // The strip may start a column too soon, or go on for a column too long.
  width = min(hour_count * spacing, 24 * spacing / step)
  start = rng.below(5) - 1
  columns =
    List.filled_by(max(rng.below(width + 2) - start, 0), _ => ['A', 'Ñ', '~', ' '][rng.below(4)])
  (first_day, day_count) = (rng.below(7), 1 + rng.below(7))
  text.add(
    "\n" + "{day_names[first_day]}-{day_names[(first_day + day_count - 1) % 7]}".pad_end(
      indent + start
    )
  )
  for c in columns { text.push_char(c) }

  var is_sound = step * 60 % spacing == 0
  for at, c in columns {
    if c != ' ' and not (0 <= start + at < width) { is_sound = false }
  }

  expect (refusal(text) == "accepted") == is_sound
  if not is_sound { return }

  // Fill in a week, a minute at a time from Monday's midnight.
  var week = List.filled(7 * 1440, Mark.off)
  column_minutes = step * 60 / spacing
  for day in first_day..first_day + day_count {
    for at, c in columns {
      if c == ' ' { continue }
      from = day * 1440 + first_hour * 60 + (start + at) * column_minutes
      for minute in from..from + column_minutes {
        week[minute % week.size] = if c == '~' { :on_break } else { :client(c) }
      }
    }
  }

  (drawing, monday) = (drawn(text), utc("2027-03-15 00:00"))
  for minute, mark in week { expect drawing.stroke_at(monday + minute).mark == mark }
}

test "erased readings are time off, even in the middle of a column" {
  var drawing = drawn("    6   8   10\nMon AAAAAAAA")
  six = utc("2027-03-15 06:00")
  drawing.erased = Minutes.of([Span { start: six + 45, end: six + 120 }])
  expect drawing.stroke_at(six) == Stroke { mark: :client('A'), length: 45 }
  expect drawing.stroke_at(six + 45) == Stroke { mark: :off, length: 75 }
  expect drawing.stroke_at(six + 120) == Stroke { mark: :client('A'), length: 120 }
}

// The line of hours that strips are drawn under. Its spacing sets how long a column is, so in
// `6   8   10` a column is half an hour.
import ./source { Line }

// Where a strip starts, as minutes from its day's midnight, and how many minutes a column is. A
// strip has the 24 hours from its start, so it may run into the next day.
pub data Scale { start: StartTime, column_minutes: ColumnMinutes }

pub type StartTime = Int where 0 <= it < 1440
pub type ColumnMinutes = Int where 1 <= it <= 1440

// `indent` is the column of the first hour, and `width` is how many columns may be drawn in.
pub data Ruler { scale: Scale, indent: Size, width: Size }

// An hour on the ruler, and the column of its first digit.
data Label { column: Int, hour: Int }

pub fn is_ruler(line: Line) -> Bool {
  line.text.words().first() is some(word) and word.bytes.all(byte => byte.is_digit())
}

pub fn Ruler.parse(line: Line) -> Ruler {
  labels = parse_labels(line)
  [first, second, ..] = labels else fail line.mistake("a ruler needs at least two hours")
  if first.hour == 24 {
    fail line.mistake("a ruler can't start at 24: start at 0, and name the day that begins then")
  }

  spacing = second.column - first.column
  step = hours_between(first, second)

  // A longer step is more likely to be a 12-hour clock, as in `9  5`.
  if not (1 <= step <= 12) { fail line.mistake(steps_hint) }
  for at in 1..labels.size {
    if hours_between(labels[at - 1], labels[at]) != step { fail line.mistake(steps_hint) }
    if labels[at].column - labels[at - 1].column != spacing {
      fail line.mistake("the hours aren't evenly spaced: see column {labels[at].column + 1}")
    }
  }

  if (labels.size - 1) * step > 24 { fail line.mistake("a ruler can't be longer than 24 hours") }
  if step * 60 % spacing != 0 {
    fail line.mistake("{step * 60} minutes don't divide into {spacing} columns")
  }

  column_minutes = step * 60 / spacing
  Ruler {
    scale: Scale { start: first.hour * 60, column_minutes },
    indent: first.column,
    width: min(labels.size * step, 24) * 60 / column_minutes,
  }
}

const steps_hint = "the hours have to go up in equal steps of at most 12, on a 24-hour clock"

fn hours_between(earlier: Label, later: Label) -> Int { (later.hour - earlier.hour).floor_mod(24) }

fn parse_labels(line: Line) -> List<Label> {
  refuse_tabs(line)
  var labels = List<Label>(), column = 0
  for word in line.text.split(' ') {
    if not word.is_empty() {
      hour = parse_hour(word) else fail line.mistake("`{word}` isn't an hour from 0 to 24")
      labels.push(Label { column, hour })
    }

    column += word.size + 1
  }

  labels
}

fn parse_hour(word: Str) -> Int? {
  if word.size <= 2 and word.parse_digits(10) is some(hour) and hour <= 24 { hour } else { none }
}

// Editors disagree on how wide a tab is, so there's no telling what the author saw above a mark.
pub fn refuse_tabs(line: Line) {
  if line.text.has('\t') { fail line.mistake("line up a drawing with spaces, not tabs") }
}

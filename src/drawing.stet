// A week of strips under a ruler, in one zone's local time:
//
//                6   8   10  12  14  16
//     Mon-Fri    ..AAAAAA~~BBBBBB
//     2027-03-15 ..AAAAAA
import ./calendar { OpenDays, minutes_per_day, weekday_names }
import ./minutes { Minutes, Span }
import ./ruler { Ruler, Scale, is_ruler, refuse_tabs }
import ./source { Line }
import ./zones { Zone }

// `client` holds a client's letter. It's work for them in an assistant's drawing, and a need in
// their own.
pub type Mark = off | on_break | client(Char)

// A drawing has strips only for its `days`. `weekly` is by weekday and `dated` is by day. Each
// strip has a mark for each column. `erased` has the readings that are time off whatever the strips
// have there.
pub data Drawing {
  zone: Zone,
  days: OpenDays,
  scale: Scale,
  weekly: Map<Int, List<Mark>>,
  dated: Map<Int, List<Mark>>,
  erased: Minutes = Minutes.of([]),
}

// A strip with a date replaces the one for its weekday.
fn Drawing.strip(self, day: Int) -> [Mark] {
  if not @days.has(day) { return [] }
  if @dated.get(day) is some(marks) { return marks }
  if @weekly.get(calendar.weekday(day)) is some(marks) { return marks }
  []
}

// Says what a drawing means: the one mark that's drawn under a reading of the local clock.
pub spec fn Drawing.mark_at(self, reading: Int) -> Mark {
  if @erased.has(reading) { :off } else { @strip_mark_at(reading) }
}

spec fn Drawing.strip_mark_at(self, reading: Int) -> Mark {
  day = (reading - @scale.start).floor_div(1440)
  column = (reading - @scale.start).floor_mod(1440) / @scale.column_minutes
  if @days.from is some(from) and day < from { return :off }
  if @days.to is some(to) and day > to { return :off }
  if @dated.get(day) is some(strip) { return strip.get(column) else :off }
  strip = @weekly.get((day + 3).floor_mod(7)) else return :off
  strip.get(column) else :off
}

pub fn Drawing.erase(edit self, readings: [Span]) { @erased = Minutes.of(@erased.runs + readings) }

// A mark, and for how many minutes it goes on.
pub data Stroke { mark: Mark, length: Int }

// Returns the mark at `reading`, and how long it lasts in that day's strip.
pub fn Drawing.stroke_at(self, reading: Int) -> Stroke {
  claim result.length > 0
  claim every later in reading..reading + result.length { @mark_at(later) == result.mark }

  stroke = @strip_stroke_at(reading)
  if @erased.is_empty() { return stroke }
  part = @erased.until_change(Span { start: reading, end: reading + stroke.length })
  Stroke { mark: if @erased.has_any_of(part) { :off } else { stroke.mark }, length: part.length() }
}

fn Drawing.strip_stroke_at(self, reading: Int) -> Stroke {
  claim result.length > 0
  claim every later in reading..reading + result.length { @strip_mark_at(later) == result.mark }

  from_start = reading - @scale.start
  strip = @strip(calendar.day_of(from_start))
  elapsed = from_start.floor_mod(minutes_per_day)
  column = elapsed / @scale.column_minutes
  if column >= strip.size {
    return Stroke { mark: :off, length: minutes_per_day - elapsed }
  }

  var end = column + 1
  while end < strip.size and strip[end] == strip[column] { end += 1 }

  Stroke {
    mark: strip[column],
    length: min(end * @scale.column_minutes, minutes_per_day) - elapsed,
  }
}

// `marks` has the characters that may be drawn, and `hint` ends the message that refuses any other.
pub data Legend { marks: Map<Char, Mark>, hint: Text }

pub fn parse(
  ruler_line: Line,
  strips: [Line],
  legend: Legend,
  zone: Zone,
  days: OpenDays,
) -> Drawing {
  ruler = Ruler.parse(ruler_line)

  // At the margin, a client's bar would be taken for a comment.
  if ruler.indent < "Mon".size {
    fail ruler_line.mistake("indent the ruler, to leave room for a day on its left")
  }

  var drawing = Drawing { zone, days, scale: ruler.scale, weekly: Map(), dated: Map() }
  for line in strips {
    if is_ruler(line) { fail line.mistake("a drawing has only one ruler") }
    refuse_tabs(line)
    label = left_of(ruler.indent, line).trim()
    if calendar.parse_day(label) is some(day) {
      if not days.has(day) { fail line.mistake("{label} is outside this drawing's dates") }
      if drawing.dated.has(day) { fail line.mistake("{label} is drawn twice") }
      drawing.dated[day] = parse_marks(line, ruler, legend)
      continue
    }

    weekdays = parse_weekdays(label) else fail line.mistake(label_hint)
    marks = parse_marks(line, ruler, legend)
    for weekday in weekdays {
      if drawing.weekly.has(weekday) {
        fail line.mistake("{weekday_names[weekday]} is drawn twice")
      }

      drawing.weekly[weekday] = marks
    }
  }

  drawing
}

// This counts characters as `parse_marks` does, so that each is either in the label or a mark.
fn left_of(column: Size, line: Line) -> Str {
  line.text.first_bytes(line.text.char_list().first_items(column).sum(c => c.utf8_size()))
}

const label_hint = "left of the ruler, expected only a day such as Mon, Mon-Fri or 2027-03-15"

// Reads a weekday, or a run of them, which may pass Sunday as Fri-Mon does.
fn parse_weekdays(label: Str) -> List<Int>? {
  (first_name, last_name) = label.cut('-')
  first = try parse_weekday(first_name)
  last = try parse_weekday(last_name else first_name)
  List.filled_by((last - first).floor_mod(7) + 1, later => (first + later) % 7)
}

fn parse_weekday(name: Str) -> Int? {
  weekday_names.find_where(known => known.equals_no_case_ascii(name))
}

fn parse_marks(line: Line, ruler: Ruler, legend: Legend) -> List<Mark> {
  var marks = List<Mark>()
  for column, c in line.text.char_list() {
    if column < ruler.indent { continue }
    mark = if c is ' ' | '.' {
      Mark.off
    } else {
      legend.marks.get(c) else fail line.mistake("`{c}` in column {column + 1} {legend.hint}")
    }

    if marks.size < ruler.width {
      marks.push(mark)
    } else if mark != :off {
      fail line.mistake("`{c}` in column {column + 1} is past the end of the ruler")
    }
  }

  marks
}

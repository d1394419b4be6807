import random
import ./samples { dates, parse_texts, refusal, refusal_of_more, roster_of, utc }

test "a client can be in a file of their own, after the assistants who work for them" {
  roster = parse_texts([
    "agency Manila\nassistant Maria  Luz\n    9 10\nMon A~\nassistant Jun in London\n    9 10",
    "client A Made in Queens in New_York\n    9 10\nMon A#",
  ])
  expect roster.assistants.map(person => "{person.name}, {person.zone.name}")
    == ["Maria Luz, Manila", "Jun, London"]

  client = roster.clients[0].person
  expect client.name == "Made in Queens" and client.zone.name == "New_York"
  expect client.drawings[0].stroke_at(utc(each("2027-03-15 09:00", "2027-03-15 09:30"))).mark
    == :client('A')
}

test refusal {
  ""                             => "the roster needs a line such as `agency Manila`"
  "agency"                       => "f:1: expected `agency ZONE`"
  "agency Cebu"                  => "f:1: the clock table has no zone Cebu"
  "agency Manila"                => "the roster has no clients"
  "agency Manila\nagency Manila" => "f:2: the roster already has a line for `agency`"
  "agency Manila\nMon AA"        => "f:2: expected a line that starts with agency, drawn, client or assistant"
}

test refusal_of_more {
  "drawn today"                          => "f:4: expected a date, such as `drawn 2027-01-04`"
  "Mon A~"                               => "f:4: `~` in column 6 isn't A, # or a dot"
  "client A Apex in London"              => "f:4: A is already the letter for Acme"
  "client B Bo in Paris"                 => "f:4: the clock table has no zone Paris"
  "assistant"                            => "f:4: expected `assistant NAME`"
  "assistant Jo\n    9 10\nMon AB"       => "f:6: `B` in column 6 isn't a client's letter, ~ or a dot"
  "assistant Jo\n    9 10\nassistant JO" => "f:6: JO is drawn twice"
}

test "of several mistakes in a person's drawings, the first that's met is named" {
  unended = "    9 10\nMon A\nhours from 2027-03-01\n    9 10\nMon A"
  (lines, message) = each(
    ("Mon B\nhours in London", "f:4: `B` in column 5"),
    ("hours from 2027-03-15 to 2027-03-14 in Paris", "f:4: `to` is before `from`"),
    ("hours in Paris\nhours soon", "f:4: a client's hours are on their own clock"),
    ("assistant Jo\nhours in Paris\nhours soon", "f:5: the clock table has no zone"),
    ("assistant Jo\nhours\nMon A\nhours soon", "f:5: there's no ruler"),
    ("assistant Jo\nhours soon\nleave soon", "f:6: expected `leave"),
    ("assistant Jo\n{unended}\nhours soon", "f:10: expected `hours"),
  )

  expect refusal_of_more(lines).starts_with(message)
}

test "case matters in a client's letter, but not in an assistant's name" {
  expect refusal_of_more("client a Apex in London\n    9 10") == "accepted"
  expect refusal_of_more("assistant Niño\n    9 10\nassistant NIÑO") == "f:6: NIÑO is drawn twice"
}

test "a client needs one narrow letter, a name and a zone" {
  rest =
    each("", "B", "B Bo", "B in London", "Bo Bo in London", "~ Bo in London", "木 Bo in London")
  expect refusal_of_more("client {rest}") == "f:4: {client_hint}"
}

test "a client's bar with no day is refused, and isn't taken for a comment" {
  expect refusal_of_more("Mon ..\n    {each("####", "#.#")}").starts_with("f:5: left of the ruler")
  expect refusal_of_more("Mon ..\n    # Closed on Mondays.") == "accepted"
}

test "a client's bar isn't taken for a comment, whatever else is on its line" {
  bar = each("####  Mon-Fri", "##~#", "##AA", "#  Mon")
  expect refusal_of_more("    {bar}").starts_with("f:4: left of the ruler")
}

test "a ruler at the margin is refused, since a bar under it would be taken for a comment" {
  expect refusal_of_more("client B Bo in London\n9   13\n####")
    == "f:5: indent the ruler, to leave room for a day on its left"
}

test "every # that's drawn under a client's ruler is needed, or the roster is refused" (seed: u64) {
  var rng = random.new(seed)
  indent = rng.below(7)
  label = ["", "Mon"][rng.below(2)]

  // With a column for each hour. A lone # and one space is how a comment starts.
  var bar = ["#", "..#", " #"][rng.below(3)] + ["#", ".", "A", "~", "  ", " #"][rng.below(6)]
  for _ in 0..rng.below(6) { bar.push("#.A~ "[rng.below(5)]) }
  note = ["", " Mon", " # note"][rng.below(3)]
  line = "{label.pad_end(indent)}{bar}{note}"
  text = "agency Manila\nclient A Acme in London\n{" ".repeat(indent)}0     6     12\n{line}"
  if refusal(text) != "accepted" {
    expect label.is_empty() or indent < 3 or bar.has('~') or not note.is_empty()
    return
  }

  drawing = parse_texts([text]).clients[0].person.drawings[0]
  for column, c in line.char_list() {
    if c != '#' { continue }
    expect drawing.stroke_at(utc("2027-03-15 00:00") + (column - indent) * 60).mark == :client('A')
  }
}

test "each `hours` line starts a drawing, which is on the person's clock unless it names one" {
  first_line = each("", "hours")
  drawings = "{first_line}\n    9 10\nhours in New_York\n    9 10\nMon A\nhours\n    1 2\nMon A"
  roster = parse_texts([
    "agency Manila\nclient A Acme in Manila\n    9 10\nassistant Jo in London\n{drawings}",
  ])
  expect roster.assistants[0].drawings.map(drawing => drawing.zone.name)
    == ["London", "New_York", "London"]
  expect roster.zones().map(zone => zone.name) == ["Manila", "London", "New_York"]
}

test "an `hours` line needs a person above it, in the same file" {
  message = "an `hours` line has to be under a client or an assistant"
  expect refusal_of_more("drawn 2027-01-04\nhours\n    9 10") == "f:5: {message}"
  expect parse_texts([
    "agency Manila\nclient A Acme in London\n    9 10",
    "hours\n    9 10",
  ]) fails Mistake { message: "f:1: an `hours` line has to be under a client or an assistant" }
}

test "a heading needs a ruler below it, unless an `hours` line comes first" {
  heading = each("client B Bo in London", "assistant Jo")
  expect refusal_of_more(heading) == "f:4: there's no ruler under this line"
  expect refusal_of_more("{heading}\nMon AA") == "f:5: expected a ruler of hours"
  expect refusal_of_more("{heading}\nhours\n    9 10") == "accepted"
}

test "an `hours` line needs a ruler below it" {
  below = each("", "hours\n    9 10", "Mon ##", "assistant Jo\n    9 10")
  expect refusal_of_more("hours\n{below}") == "f:4: there's no ruler under this line"
}

test "only an assistant's drawing can name a zone, which has to be in the table" {
  expect refusal_of_more("hours in {each("London", "Manila")}\n    9 10")
    == "f:4: a client's hours are on their own clock, so leave out `in`"
  expect refusal_of_more("assistant Jo\nhours in Paris\n    9 10")
    == "f:5: the clock table has no zone Paris"
}

test "a malformed `hours` line is refused" {
  rest = each(
    "in",
    "London",
    "in New York",
    "In London",
    "in London in London",
    "# summer",
    "from",
    "2027-03-15",
    "from March",
    "to 2027-02-30",
    "from 2027-03-15 to",
    "from 2027-03-15 from 2027-03-16",
    "to 2027-03-16 from 2027-03-15",
    "in London from 2027-03-15",
  )

  expect refusal_of_more("assistant Jo\nhours {rest}\n    9 10") == "f:5: {hours_hint}"
}

test "a drawing's dates have to be in order, and may be outside the clock table" {
  expect refusal_of_more("hours from 2027-03-15 to 2027-03-14\n    9 10")
    == "f:4: `to` is before `from`"
  dates = each("from 2027-03-15 to 2027-03-15", "from 1900-01-01 to 9999-12-31", "to 2001-01-01")
  expect refusal_of_more("hours {dates}\n    9 10") == "accepted"
}

test "a dated strip has to be in its drawing's dates" {
  drawing = "hours from 2027-03-15 to 2027-03-19\n           9 10"
  expect refusal_of_more("{drawing}\n2027-03-15 #\n2027-03-19 #") == "accepted"
  date = each("2027-03-14", "2027-03-20")
  expect refusal_of_more("{drawing}\n{date}") == "f:6: {date} is outside this drawing's dates"
}

// A drawing of three lines, with dates in March. The report's dates and the clocks play no part.
data Sketch { from: Day?, has_to: Bool, is_dated: Bool, is_in_london: Bool, marks: Marks }
type Day = Int where 1 <= it <= 3

table Marks | text: Str {
  off       | ".."
  a         | "A~"
  b         | "~B"
  both      | "BA"
  small_a   | ".a"
  rest      | "~~"
}

fn Sketch.text(self) -> Text {
  var text = "hours"
  if @from is some(day) { text.add(" from 2027-03-0{day}") }
  if @has_to { text.add(" to 2027-03-09") }
  if @is_in_london { text.add(" in London") }
  "{text}\n           9 10\n{if @is_dated { "2027-03-05" } else { "Mon       " }} {@marks.text}"
}

fn Sketch.may_replace(self, other: Sketch) -> Bool {
  not @has_to
    and not other.has_to
    and (other.from else 0) < (@from else 0)
    and "ABa".bytes.any(letter => @marks.text.has(letter) and other.marks.text.has(letter))
}

test "drawings are refused exactly when one may replace another, at the first that may" (
  sketches: List<Sketch>,
  last: Sketch,
) {
  drawn = sketches.first_items(each(1, 2, 5)) + [last]
  clients = ["A", "B", "a"].map(letter => "client {letter} Co in London\n    9 10").join("\n")
  jo = "assistant Jo\n{drawn.map(sketch => sketch.text()).join("\n")}"
  message = refusal("{jo}\nagency Manila\n{clients}")
  if drawn.find_where(sketch => drawn.any(other => sketch.may_replace(other))) is some(at) {
    expect message.starts_with("f:{2 + 3 * at}: the earlier drawing under line ")
  } else {
    expect message == "accepted"
  }
}

test "the later drawing is refused even if it's written first, and the earlier one is named" {
  jo =
    "assistant Jo\nhours from 2027-03-02\n    9 10\nMon A\nhours from 2027-03-01\n    9 10\nTue A"
  expect refusal_of_more(jo).starts_with("f:5: the earlier drawing under line 8 also has A")
}

test "drawings with no end add up if they're a client's, or two assistants'" {
  (first, second) = ("    9 10\nMon A", "hours from 2027-03-01\n    9 10\nMon A")
  expect refusal_of_more("Mon A\n{second}") == "accepted"
  expect refusal_of_more("assistant Jo\n{first}\nassistant Al\n{second}") == "accepted"
}

fn jo_with(lines: [Str]) -> Person {
  roster_of("client A Acme in London\n    9 10\nassistant Jo\n{lines.join("\n")}").assistants[0]
}

test "leave has inclusive dates, which may overlap or be outside the clock table" {
  jo = jo_with(["leave 2027-02-09", "leave 1900-01-01 to 9999-12-31", "    9 10"])
  expect jo.leave == [dates("2027-02-09", "2027-02-09"), dates("1900-01-01", "9999-12-31")]
}

test "a `leave` line may be anywhere under its assistant, and changes no drawing" {
  first_line = each("", "hours to 2027-06-01")
  lines: List<Str> = [
    first_line,
    "    9 10",
    "Mon A",
    "Tue ~",
    "hours in London",
    "    1 2",
    "Mon A",
  ]
  at = each(0..=lines.size)
  jo = jo_with(lines[..at] + ["leave 2027-02-09 to 2027-02-09"] + lines[at..])
  expect jo == Person { ..jo_with(lines), leave: [dates("2027-02-09", "2027-02-09")] }
}

test "an assistant with leave still needs a ruler" {
  expect refusal_of_more("assistant Jo\nleave 2027-02-09")
    == "f:4: there's no ruler under this line"
}

test "a `leave` line needs an assistant above it, in the same file" {
  message = "a `leave` line has to be under an assistant"
  jo = "assistant Jo\n    9 10"
  expect refusal_of_more("leave 2027-02-09") == "f:4: {message}"
  expect refusal_of_more(
    "{jo}\n{each("drawn 2027-01-04", "client B Bo in London")}\nleave 2027-02-09"
  ) == "f:7: {message}"
  expect parse_texts([
    "agency Manila\nclient A Acme in London\n    9 10\n{jo}",
    "leave 2027-02-09",
  ]) fails Mistake { message: "f:1: a `leave` line has to be under an assistant" }
}

test "a malformed `leave` line is refused" {
  rest = each(
    "",
    "Mon",
    "2027-02-30",
    "2027-02-09 to",
    "to 2027-02-09",
    "from 2027-02-09",
    "2027-02-09 2027-02-10",
    "2027-02-09 To 2027-02-10",
    "2027-02-09 to March",
    "2027-02-09 in London",
    "2027-02-09 to 2027-02-10 # wedding",
  )

  expect refusal_of_more("assistant Jo\n    9 10\nleave {rest}") == "f:6: {leave_hint}"
}

test "leave can't end before it starts" {
  expect refusal_of_more("assistant Jo\n    9 10\nleave 2027-02-10 to 2027-02-09")
    == "f:6: `to` is before the first date"
}

// Inputs and helpers that several modules' tests share.
import time
import ./calendar { Days }
import ./clock_table { ClockTable }
import ./minutes { Span }
import ./roster { Roster }
import ./roster_reader
import ./source { File }

// These are the real changes for 2027.
pub const clocks_text = """
  dates 2027-01-01 to 2027-12-31
  zone Manila +08:00
  zone New_York -05:00
  2027-03-14 02:00 -04:00
  2027-11-07 02:00 -05:00
  zone London +00:00
  2027-03-28 01:00 +01:00
  2027-10-31 02:00 +00:00
  zone Lord_Howe +11:00
  2027-04-04 02:00 +10:30
  2027-10-03 02:00 +11:00
  zone Santiago -03:00
  2027-04-04 00:00 -04:00
  2027-09-05 00:00 -03:00
  zone Los_Angeles -08:00
  2027-03-14 02:00 -07:00
  2027-11-07 02:00 -08:00
  zone Tokyo +09:00
  """

pub fn file(text: Str) -> File { File { name: "f", text } }

// Returns the minute for a time such as "2027-03-14 07:00" in UTC.
pub fn utc(text: Str) -> Int {
  (time.parse("{text.replace(" ", "T")}:00Z") else panic("the test's time is valid")).seconds() / 60
}

pub fn clocks() -> ClockTable { clock_table.parse(file(clocks_text)) }

// Reads a roster that has a file for each text.
pub fn parse_texts(texts: [Str]) -> Roster {
  roster_reader.parse(texts.map(text => file(text)), clocks())
}

// Returns why a roster is refused, or else "accepted".
pub fn refusal(text: Str) -> Text {
  _ = parse_texts([text]) catch e { return e.message }
  "accepted"
}

// The roster's first three lines are sound.
pub fn refusal_of_more(text: Str) -> Text {
  refusal("agency Manila\nclient A Acme in London\n    9 10\n{text}")
}

// Reads a roster for an agency in Manila.
pub fn roster_of(text: Str) -> Roster { parse_texts(["agency Manila\n{text}"]) }

// Writes each span in UTC, as in "03-14 06:00 to 03-14 07:00".
pub fn in_utc(spans: [Span]) -> List<Text> {
  spans.map(span => "{month_day_time(span.start)} to {month_day_time(span.end)}")
}

fn month_day_time(minute: Int) -> Text {
  time.format(Moment.from_seconds(minute * 60))[5..16].replace("T", " ")
}

pub fn dates(first: Str, last: Str) -> Days {
  Days { first: utc("{first} 00:00") / 1440, last: utc("{last} 00:00") / 1440 }
}

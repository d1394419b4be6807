// The rules for the name on a heading: it has no note, date or zone in it, and two spellings of it
// are one person.
import unicode
import ./clock_table { ClockTable }
import ./source { Line }
import ./zones { Zone }

// Otherwise a note would be printed with the name, its last word could be taken for the zone, and
// leave that's written on the heading wouldn't be taken.
pub fn refuse_notes(name: Str, heading: Line) {
  if unicode.words(name).any(word => starts_a_note(word)) {
    fail heading.mistake("this name has a note in it: give the note a line of its own")
  }

  if has_date(name) {
    fail heading.mistake(
      "this name has a date in it: give `leave`, `hours` or a note a line of its own"
    )
  }
}

// `#2` is a number.
fn starts_a_note(word: Str) -> Bool {
  rest = word.strip_prefix("#") else return false
  not (rest.chars.first() is some(c) and unicode.is_digit(c))
}

// Only the shape counts, so a mistyped date such as 2027-02-30 does too.
fn has_date(name: Str) -> Bool {
  shape = name.chars.map(c => {
    if unicode.is_digit(c) {
      "0"
    } else if unicode.category(c) is :dash_punctuation {
      "-"
    } else {
      " "
    }
  })

  shape.join("").contains("0000-00-00")
}

// Otherwise `Jo in New York` would be a name, and Jo's hours would be put on the agency's clock.
// A name may fail several of these checks, so their order picks the advice that's given.
pub fn refuse_zones(name: Str, heading: Line, clocks: ClockTable, agency_zone: Zone) {
  // Someone who writes a lowercase `in` means `in ZONE`, and only needs to be told its form.
  words = unicode.words(name)
  if words.has("in") {
    fail heading.mistake("expected `assistant NAME in ZONE`, where the zone is one word")
  }

  if other_zone_in(name, clocks, agency_zone) is some(named) {
    fail heading.mistake(
      "this name has a zone in it: end the line with `in {named}` or `in {agency_zone.name}`"
    )
  }

  // With a capital, `In` may be part of a name, as in Kim In Ho. This comes last so that
  // `Jo In London` is told which zone to write.
  if words.any(word => word.equals_no_case_ascii("in")) {
    fail heading.mistake(
      "this name has the word `in`: end the line with a zone, such as `in {agency_zone.name}`"
    )
  }
}

// Finds a zone other than the agency's that comes after the name's first word, however it's
// spelled, as in `Jo (new york)` for America/New_York.
fn other_zone_in(name: Str, clocks: ClockTable, agency_zone: Zone) -> Text? {
  words = "{plain_words(name)} "
  for known, _ in clocks.zones {
    if known == agency_zone.name { continue }
    if words.contains(" {plain_words(known)} ") { return known }
    if known.cut_last('/') is (_, some(place)) and words.contains(" {plain_words(place)} ") {
      return known
    }
  }

  none
}

// Leaves out case and punctuation.
fn plain_words(text: Str) -> Text {
  unicode
    .split_where(unicode.name_key(text), c => not (unicode.is_letter(c) or c.is_digit()))
    .filter(word => not word.is_empty())
    .join(" ")
}

// Leaves out case, spaces, punctuation and invisible characters. One of those may have come between
// a letter and its accent, so they're joined again.
pub fn person_key(name: Str) -> Text {
  unicode.nfc(unicode.split_where(unicode.name_key(name), c => is_filler(c)).join(""))
}

fn is_filler(c: Char) -> Bool {
  category = unicode.category(c)
  c.is_space()
    or category.label.starts_with("P")
    or category is :format
    or unicode.is_default_ignorable(c)
    // Unicode calls these symbols or letters, but they pass for an apostrophe or a blank.
    or c is '`' | '´' | 'ʹ' | 'ʻ' | 'ʼ' | 'ʽ' | '\u{2800}'
}

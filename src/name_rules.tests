// The rules for names are tested on whole rosters, to show that the reader applies them.
import random
import ./roster_reader
import ./samples { file, parse_texts, refusal_of_more }

test "an assistant's zone is never taken for part of their name" {
  expect refusal_of_more("assistant Jo in{each("", " New York", " London # part time")}\n    9 10")
    == "f:4: expected `assistant NAME in ZONE`, where the zone is one word"
  expect refusal_of_more(
    "assistant {each("Jae in in Manila", "Jae-in", "Park In Bee in Manila")}\n    9 10"
  ) == "accepted"
}

test "an assistant who names a zone some other way isn't put on the agency's clock" {
  heading = each("Jo In London", "Jo (London)", "Jo, new york")
  expect refusal_of_more("assistant {heading}\n    9 10").starts_with("f:4: this name has a zone")
}

test "of several mistakes in a name, a zone is named first, then a note, then a date" {
  (name, message) = each(
    ("Jo In London in # 2027-02-08", "expected `assistant NAME in ZONE`"),
    ("Jo In London # 2027-02-08", "this name has a zone"),
    ("Jo In Paris # 2027-02-08", "this name has the word `in`"),
    ("Jo # 2027-02-08 in Paris", "this name has a note"),
    ("Jo 2027-02-08 in Paris", "this name has a date"),
  )

  expect refusal_of_more("assistant {name}").starts_with("f:4: {message}")
}

test "a name that only looks like a zone can still be used" {
  heading = each("Jose Santiago in Manila", "Santiago Cruz", "Jo Londoner", "Jo Manila")
  expect refusal_of_more("assistant {heading}\n    9 10") == "accepted"
}

test "a no-break space in a heading is a space" {
  start = "agency Manila\nclient A Acme in London\n    9 10"
  jo = parse_texts(["{start}\nassistant Jo in\u{a0}London\n    9 10"]).assistants[0]
  expect jo.name == "Jo" and jo.zone.name == "London"
  expect refusal_of_more("assistant Jo Lim\n    9 10\nassistant Jo\u{a0}Lim\n    9 10")
    == "f:6: Jo Lim is drawn twice"
}

test "an assistant whose heading names a zone is on that clock, or is refused" {
  (zone, spelling) = each(
    ("London", "London"),
    ("London", "LONDON"),
    ("New_York", "New_York"),
    ("New_York", "new york"),
    ("New_York", "New-York"),
  )

  (before, after) =
    each((" in ", ""), (" In ", ""), (" at ", ""), (", ", ""), (" ", " time"), (" (", ")"))
  heading = "assistant Jo{before}{spelling}{after}".replace(" ", each(" ", "\u{a0}", "\u{3000}"))
  text = "agency Manila\n{heading}\n    9 10\nclient A Acme in London\n    9 10"
  roster = parse_texts([text]) catch _ {
    expect not (before == " in " and spelling == zone)
    return
  }

  expect roster.assistants[0].zone.name == zone
}

test "a place in a name needs a zone, however the table spells it" {
  region = each("", "America/", "America/Argentina/")
  (home, away) = ("Asia/Manila", "{region}Buenos_Aires")
  clocks = clock_table.parse(
    file("dates 2027-01-01 to 2027-12-31\nzone {home} +08:00\nzone {away} -03:00")
  )
  (name, needs_zone) = each(
    ("Jo (Buenos Aires)", true),
    ("Jo, BUENOS-AIRES time", true),
    ("Jo {away}", true),
    ("Jo In Cebu", true),
    ("Jo iN Manila", true),
    ("IN Ho", true),
    ("Jo In", true),
    ("Jo (Manila)", false),
    ("Jo (Cebu)", false),
    ("Jo America", false),
    ("Jo Argentina", false),
    ("Jo Aires", false),
    ("Buenos Aires Jo", false),
    ("Jae-In Inez", false),
  )

  zone = each("", home, away)
  heading = if zone == "" { "assistant {name}" } else { "assistant {name} in {zone}" }
  text = "{heading}\n    9 10\nagency {home}\nclient A Acme In Buenos Aires in {home}\n    9 10"
  jo = roster_reader.parse([file(text)], clocks).assistants[0] catch e {
    expect needs_zone and zone == "" and e.message.starts_with("f:1: ")
    return
  }

  expect not (needs_zone and zone == "")
  expect jo.name == name and jo.zone.name == if zone == "" { home } else { zone }
}

// Each of these is one word of a heading.
table Word        | text: Str               | fits_a_name: Bool {
  plain           | "Luz"                   | true
  keyword         | "leave"                 | true
  number          | "#2"                    | true
  wide_number     | "#２nd"                 | true
  sharp           | "C#"                    | true
  inner_hash      | "a#b"                   | true
  month           | "2027-02"               | true
  short_year      | "027-02-08"             | true
  short_month     | "2027-2-08"             | true
  short_day       | "2027-02-8"             | true
  slashes         | "2027/02/08"            | true
  lone_hash       | "#"                     | false
  note            | "#note"                 | false
  two_hashes      | "##2"                   | false
  date            | "2027-02-08"            | false
  impossible_date | "9999-99-99"            | false
  joined_date     | "(é12027-02-089)"       | false
  pasted_date     | "２０２７–02\u{2011}08" | false
}

test "a name is kept as written, unless it has a note or a date anywhere in it" (
  before: List<Word>,
  last: Word,
) {
  words = before.first_items(3) + [last]
  name = words.map(word => word.text).join(" ")
  (start, end) = each(("client B", " in London"), ("assistant", " in London"), ("assistant", ""))
  heading = "{start} {name}{end}".replace(" ", each(" ", "\t", "\u{a0}"))
  acme = "agency Manila\nclient A Acme in London\n    9 10"
  roster = parse_texts([acme, "{heading}\n    9 10"]) catch e {
    expect e.message.starts_with("f:1: ") and not words.all(word => word.fits_a_name)
    return
  }

  expect words.all(word => word.fits_a_name)
  expect (roster.assistants.first() else roster.clients[1].person).name == name
}

// These are all different people. Accents, vowel signs, digits and symbols count.
const people: List<Text> = [
  "Nino", "Niño", "Nina", "Nino2", "Nino3", "Nino★", "Нина", "कमल", "कमला", "美",
]

const spaces = " \t\u{a0}\u{3000}"
const punctuation = "'’‘`´ʼʻ.,-–_(“·、"
const invisibles = "\u{200b}\u{200d}\u{2060}\u{feff}\u{ad}\u{34f}\u{fe0f}\u{3164}\u{2800}\u{fff9}"

// Changes only what doesn't count, even between a letter and its accent.
fn respell(name: Str, edit rng: random.Rng) -> Text {
  fillers = "{spaces}{punctuation}{invisibles}".char_list()
  var text = ""
  for c in (if rng.below(2) == 0 { unicode.nfd(name) } else { name }).chars {
    if rng.below(4) == 0 { text.push_char(fillers[rng.below(fillers.size)]) }
    text.push_char(if rng.below(2) == 0 { unicode.upper_char(c) } else { c })
  }

  if rng.below(4) == 0 { text.push_char(fillers[rng.below(fillers.size)]) }
  text
}

test "an assistant is refused exactly when they've been drawn already, in any spelling" (
  seed: u64,
) {
  var rng = random.new(seed)
  first = each(people)
  second = if rng.below(2) == 0 { first } else { people[rng.below(people.size)] }
  texts = [
    "agency Manila\nassistant {respell(first, edit rng)} in Manila\n    9 10\nassistant Al\n    9 10",
    "client A Acme in London\n    9 10\nassistant {respell(second, edit rng)} in London\n    9 10",
  ]
  _ = parse_texts(texts) catch e {
    expect first == second and e.message.starts_with("f:3: ")
    return
  }

  expect first != second
}

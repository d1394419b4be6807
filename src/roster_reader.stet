// Reads the agency's clients and assistants, which may be spread over several files.
import unicode
import ./calendar { Days, OpenDays }
import ./clock_table { ClockTable }
import ./drawing { Drawing, Legend, Mark }
import ./lingering { none_lingers }
import ./name_rules
import ./outline { Block, Keyword, Section, is_hours_line }
import ./roster { Client, Person, Roster }
import ./ruler
import ./source { File, Line, Mistake }
import ./zones { Zone }

pub fn parse(files: [File], clocks: ClockTable) -> Roster {
  claim if succeeds {
    every assistant in result.assistants { none_lingers(assistant.drawings) }
  }

  sections = files.flat_map(file => outline.split_into_sections(file))
  agency = only_line(sections, :agency)
    else fail Mistake { message: "the roster needs a line such as `agency Manila`" }
  ["agency", zone_name] = agency.words() else fail agency.mistake("expected `agency ZONE`")
  zone = find_zone(clocks, zone_name, agency)
  clients = parse_clients(sections, clocks)
  assistants = parse_assistants(sections, clocks, zone, clients)
  drawn = only_line(sections, :drawn).map(line => parse_drawn(line))
  Roster { zone, drawn, clients, assistants }
}

fn parse_drawn(line: Line) -> Int {
  if line.words() is ["drawn", date] and calendar.parse_day(date) is some(day) { return day }
  fail line.mistake("expected a date, such as `drawn 2027-01-04`")
}

fn only_line(sections: [Section], keyword: Keyword) -> Line? {
  headings = sections.filter(section => section.keyword == keyword).map(section => section.heading)
  if headings.get(1) is some(second) {
    fail second.mistake("the roster already has a line for `{keyword.name}`")
  }

  try headings.first()
}

fn find_zone(clocks: ClockTable, name: Str, line: Line) -> Zone {
  clocks.zones.get(name) else fail line.mistake("the clock table has no zone {name}")
}

// Takes apart words such as `Acme Dental in New_York`.
fn name_and_zone(words: [Str]) -> (Text, Str?) {
  if words is [.., "in", zone] { return (words[..words.size - 2].join(" "), zone) }
  (words.join(" "), none)
}

const client_hint = "expected `client LETTER NAME in ZONE`"

fn parse_clients(sections: [Section], clocks: ClockTable) -> List<Client> {
  var clients = List<Client>()
  for section in sections {
    if section.keyword != :client { continue }
    heading = section.heading
    words = heading.words()
    letter = parse_letter(words) else fail heading.mistake(client_hint)
    (name, some(zone_name)) = name_and_zone(words[2..]) else fail heading.mistake(client_hint)
    if name.is_empty() { fail heading.mistake(client_hint) }
    name_rules.refuse_notes(name, heading)
    if clients.first_where(client => client.letter == letter) is some(owner) {
      fail heading.mistake("{letter} is already the letter for {owner.person.name}")
    }

    legend = Legend {
      marks: Map.of([letter, '#'], c => (c, Mark.client(letter))),
      hint: "isn't {letter}, # or a dot",
    }

    zone = find_zone(clocks, zone_name, heading)
    drawings = client_drawings(section.blocks(), legend, zone)
    clients.push(Client { letter, person: Person { name, zone, drawings } })
  }

  if clients.is_empty() { fail Mistake { message: "the roster has no clients" } }
  clients
}

// A wider letter would push the marks after it away from their hours.
fn parse_letter(heading: [Str]) -> Char? {
  [letter] = (try heading.get(1)).char_list() else return none
  if unicode.is_letter(letter) and unicode.char_width(letter) == 1 { letter } else { none }
}

fn parse_assistants(
  sections: [Section],
  clocks: ClockTable,
  agency_zone: Zone,
  clients: [Client],
) -> List<Person> {
  claim if succeeds {
    every assistant in result { none_lingers(assistant.drawings) }
  }

  var marks = Map.of(clients, client => (client.letter, Mark.client(client.letter)))
  marks['~'] = :on_break
  legend = Legend { marks, hint: "isn't a client's letter, ~ or a dot" }

  var assistants = List<Person>(), names = Set<Text>()
  for section in sections {
    if section.keyword != :assistant { continue }
    heading = section.heading
    words = heading.words()
    (name, zone_name) = name_and_zone(words[1..])
    if name.is_empty() { fail heading.mistake("expected `assistant NAME`") }

    if zone_name is none { name_rules.refuse_zones(name, heading, clocks, agency_zone) }
    name_rules.refuse_notes(name, heading)

    // Under two headings, one person's clashes and short rests would be missed.
    if not names.add(name_rules.person_key(name)) { fail heading.mistake("{name} is drawn twice") }

    zone = find_zone(clocks, zone_name else agency_zone.name, heading)
    leave = section.leave.map(line => parse_leave(line))
    drawings = assistant_drawings(section.blocks(), legend, zone, clocks)
    assistants.push(Person { name, zone, drawings, leave })
  }

  assistants
}

const leave_hint = "expected `leave DATE [to DATE]`, with dates such as 2027-03-15"

fn parse_leave(line: Line) -> Days {
  (from, to) = match line.words() {
    [_, date] => (date, date)
    [_, first, "to", last] => (first, last)
    else => fail line.mistake(leave_hint)
  }

  first_day = calendar.parse_day(from) else fail line.mistake(leave_hint)
  last_day = calendar.parse_day(to) else fail line.mistake(leave_hint)
  Days.from_to(first_day, last_day) else fail line.mistake("`to` is before the first date")
}

fn client_drawings(blocks: [Block], legend: Legend, zone: Zone) -> List<Drawing> {
  blocks.map(block => {
    scope = parse_scope(block.heading)
    if scope.zone is not none {
      fail block.heading.mistake("a client's hours are on their own clock, so leave out `in`")
    }

    parse_block(block, legend, zone, scope.days)
  })
}

const end_hint =
  "give that one a `to`, which can be a far one such as 2099-12-31 if it's meant to go on"

fn assistant_drawings(
  blocks: [Block],
  legend: Legend,
  own_zone: Zone,
  clocks: ClockTable,
) -> List<Drawing> {
  claim if succeeds { none_lingers(result) }

  drawings = blocks.map(block => {
    scope = parse_scope(block.heading)
    zone = find_zone(clocks, scope.zone else own_zone.name, block.heading)
    parse_block(block, legend, zone, scope.days)
  })

  if lingering.find(drawings) is some(found) {
    earlier = "the earlier drawing under line {blocks[found.earlier].heading.number}"
    fail blocks[found.later].heading.mistake(
      "{earlier} also has {found.letter}, and never ends: {end_hint}"
    )
  }

  drawings
}

fn parse_block(block: Block, legend: Legend, zone: Zone, days: OpenDays) -> Drawing {
  refuse_missing_ruler(block)
  drawing.parse(block.lines[0], block.lines[1..], legend, zone, days)
}

// Under a person's heading, this points at the line that's in the ruler's place, if there is one.
// Otherwise it points at the block's heading.
fn refuse_missing_ruler(block: Block) {
  match block.lines.first() {
    some(first) if ruler.is_ruler(first) => {}
    some(first) if not is_hours_line(block.heading) =>
      fail first.mistake("expected a ruler of hours")
    else => fail block.heading.mistake("there's no ruler under this line")
  }
}

// The days and the zone that an `hours` line gives its drawing.
data Scope { days: OpenDays = OpenDays {}, zone: Text? = none }

const hours_hint = "expected `hours [from DATE] [to DATE] [in ZONE]`, with dates such as 2027-03-15"

fn parse_scope(heading: Line) -> Scope {
  words = heading.words()
  if words is not ["hours", ..] { return Scope {} }
  scope = parse_scope_words(words[1..]) else fail heading.mistake(hours_hint)
  if scope.days.from is some(from) and scope.days.to is some(to) and to < from {
    fail heading.mistake("`to` is before `from`")
  }

  scope
}

// Reads `[from DATE] [to DATE] [in ZONE]`.
fn parse_scope_words(words: [Str]) -> Scope? {
  var scope = Scope {}, rest = words
  if rest is ["from", date, ..] {
    scope.days.from = try calendar.parse_day(date)
    rest = rest[2..]
  }

  if rest is ["to", date, ..] {
    scope.days.to = try calendar.parse_day(date)
    rest = rest[2..]
  }

  if rest is ["in", zone] { return Scope { ..scope, zone } }
  if rest.is_empty() { scope } else { none }
}

// The agency's clients and assistants, once they've been read.
import ./calendar { Days }
import ./drawing { Drawing }
import ./zones { Zone }

// `zone` is the clock of each drawing that doesn't name another, and of the days in `leave`.
pub data Person { name: Text, zone: Zone, drawings: List<Drawing>, leave: List<Days> = [] }

pub data Client { letter: Char, person: Person }
  where every drawing in person.drawings { drawing.zone == person.zone }

// `zone` is the agency's, and `drawn` is the day whose clocks the strips were drawn for.
pub data Roster { zone: Zone, drawn: Int?, clients: List<Client>, assistants: List<Person> }

// Returns each zone that the roster uses, once.
pub fn Roster.zones(self) -> List<Zone> {
  claim every zone: Zone { result.has(zone) == @uses_zone(zone) }

  var zones: List<Zone> = [@zone]
  for client in @clients { client.person.add_zones(edit zones) }
  for assistant in @assistants { assistant.add_zones(edit zones) }
  zones
}

pub spec fn Roster.uses_zone(self, zone: Zone) -> Bool {
  zone == @zone
    or (any client in @clients { client.person.uses_zone(zone) })
    or any assistant in @assistants { assistant.uses_zone(zone) }
}

spec fn Person.uses_zone(self, zone: Zone) -> Bool {
  zone == @zone or any drawing in @drawings { zone == drawing.zone }
}

fn Person.add_zones(self, edit zones: List<Zone>) {
  claim every zone: Zone {
    zones.has(zone) == ((old zones).has(zone) or @uses_zone(zone))
  }

  zones.push_unique(@zone)
  for drawing in @drawings { zones.push_unique(drawing.zone) }
}

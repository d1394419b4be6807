// Compares the minutes that a client needs with those that are worked for them.
import ./drawing { Mark }
import ./minutes { Minutes, Span, is_in }
import ./roster { Client, Person }
import ./timeline { Timeline, assistant_has_mark, client_has_mark, is_doing }

// `worked` has the minutes at which anyone works for the client, whether or not they're needed.
pub type Coverage {
  pub readonly client: Client,
  pub readonly needed: Minutes,
  pub readonly worked: Minutes,
  pub readonly uncovered: Minutes,
}
  claim every minute: Int {
    @uncovered.has(minute) == (@needed.has(minute) and not @worked.has(minute))
  }

pub spec fn is_needed(client: Client, minute: Int) -> Bool {
  client_has_mark(client.person, minute, :client(client.letter))
}

pub spec fn is_staffed(client: Client, assistants: [Person], minute: Int) -> Bool {
  any assistant in assistants { is_doing(assistant, minute, :client(client.letter)) }
}

pub fn Coverage.of(client: Client, assistants: [Timeline], window: Span) -> Coverage {
  proved require every assistant in assistants { assistant.window == window }

  claim identical(result.client, client)
  claim every minute: Int {
    result.needed.has(minute) == (window.has(minute) and is_needed(client, minute))
  }

  claim every minute: Int {
    result.worked.has(minute)
      == (window.has(minute) and any assistant in assistants {
        is_doing(assistant.person, minute, :client(client.letter))
      })
  }

  // A minute is uncovered exactly when the client needs it, and nobody is working for them. Their
  // letter doesn't count if it's part of a clash.
  claim every minute in window.start..window.end {
    result.uncovered.has(minute)
      == (client_has_mark(client.person, minute, :client(client.letter))
        and not any assistant in assistants {
          is_doing(assistant.person, minute, :client(client.letter))
        })
  }

  needed = timeline.client_minutes(client.person, :client(client.letter), window)
  worked = worked_for(client.letter, assistants)
  Coverage { client, needed, worked, uncovered: needed.without(worked) }
}

// Numbers of minutes. `not_needed` counts those that are worked though they aren't needed.
pub data Totals { needed: Int, covered: Int, uncovered: Int, not_needed: Int }

pub fn Coverage.totals(self, span: Span) -> Totals {
  spec each_minute = range_list(span.start, span.end)

  claim result.needed == each_minute.count(minute => @needed.has(minute))
  claim result.covered == each_minute.count(minute => @needed.has(minute) and @worked.has(minute))
  claim result.uncovered == each_minute.count(minute => @uncovered.has(minute))
  claim result.not_needed
    == each_minute.count(minute => @worked.has(minute) and not @needed.has(minute))

  // No needed minute is lost, or counted as both.
  claim result.covered + result.uncovered == result.needed

  needed = @needed.count_in(span)
  uncovered = @uncovered.count_in(span)
  not_needed = @worked.without(@needed).count_in(span)
  Totals { needed, covered: needed - uncovered, uncovered, not_needed }
}

fn worked_for(letter: Char, assistants: [Timeline]) -> Minutes {
  claim every minute: Int {
    result.has(minute) == any assistant in assistants {
      assistant.window.has(minute) and is_doing(assistant.person, minute, :client(letter))
    }
  }

  var spans = List<Span>()
  for at, assistant in assistants {
    invariant every minute: Int {
      is_in(minute, spans) == any done in assistants[..at] {
        done.window.has(minute) and is_doing(done.person, minute, :client(letter))
      }
    }

    spans.extend(assistant.marked(:client(letter)).runs)
  }

  Minutes.of(spans)
}

// Someone who has a break or another client in any of their drawings is never also counted as
// working for this one.
pub proof fn nobody_is_in_two_places(person: Person, minute: Int, mark: Mark, other: Mark) {
  require assistant_has_mark(person, minute, mark), other != mark

  claim not is_doing(person, minute, other)
}

// Works out all that a report says, for every client and assistant.
import ./clock_effect { would_be_staffed }
import ./coverage { Coverage, is_needed, is_staffed }
import ./duty { Duty, are_the_clashes, has_clash, has_short_rest, is_short_rest }
import ./minutes { Minutes, Span }
import ./period { Period }
import ./roster { Client, Roster }
import ./timeline { Timeline, client_has_mark, is_doing, is_on_duty, is_working }

// `coverage` and `due_to_clocks` are in the order of the roster's clients, and `duties` in that of
// its assistants. `due_to_clocks` has the uncovered minutes that clock changes have opened.
pub data Findings {
  roster: Roster,
  period: Period,
  coverage: List<Coverage>,
  due_to_clocks: List<Minutes>,
  duties: List<Duty>,
}

pub fn Findings.of(roster: Roster, period: Period) -> Findings {
  claim identical(result.roster, roster) and result.period == period

  // Every client's gaps are found, from every assistant's drawing.
  claim result.coverage.size == roster.clients.size
  claim every at, client in roster.clients {
    every minute in period.window.start..period.window.end {
      result.coverage[at].uncovered.has(minute)
        == (client_has_mark(client.person, minute, :client(client.letter))
          and not any assistant in roster.assistants {
            is_doing(assistant, minute, :client(client.letter))
          })
    }
  }

  // The clients' totals and the local views are made from these.
  claim every at, client in roster.clients { identical(result.coverage[at].client, client) }
  claim every at, client in roster.clients {
    every minute in period.window.start..period.window.end {
      result.coverage[at].needed.has(minute) == is_needed(client, minute)
        and result.coverage[at].worked.has(minute) == is_staffed(client, roster.assistants, minute)
    }
  }

  // What's "due to clocks" is uncovered, and would be covered if no clock had changed.
  claim result.due_to_clocks.size == roster.clients.size
  claim every at, client in roster.clients {
    every minute in period.window.start..period.window.end {
      result.due_to_clocks[at].has(minute)
        == (result.coverage[at].uncovered.has(minute)
          and would_be_staffed(client, roster, period, minute))
    }
  }

  claim result.duties.size == roster.assistants.size
  claim every at, assistant in roster.assistants {
    identical(result.duties[at].timeline.person, assistant)
      and result.duties[at].timeline.window == period.window
  }

  claim every at, assistant in roster.assistants {
    every minute in period.window.start..period.window.end {
      result.duties[at].worked.has(minute) == is_working(assistant, minute)
        and result.duties[at].shifts.has(minute) == is_on_duty(assistant, minute)
    }
  }

  claim every at, assistant in roster.assistants {
    every rest: Span {
      result.duties[at].short_rests.has(rest) == is_short_rest(assistant, rest, period)
    }
  }

  claim every at, assistant in roster.assistants {
    are_the_clashes(result.duties[at].clashes, assistant, period)
  }

  // The exit code is decided from these.
  claim every at, client in roster.clients {
    result.coverage[at].uncovered.has_any_of(period.span) == has_gap(client, roster, period)
  }

  claim every at, assistant in roster.assistants {
    (result.duties[at].short_rests.size > 0) == has_short_rest(assistant, period)
      and (result.duties[at].clashes.size > 0) == has_clash(assistant, period)
  }

  timelines = roster.assistants.map(assistant => Timeline(assistant, period.window))
  coverage = roster.clients.map(client => Coverage.of(client, timelines, period.window))
  due_to_clocks = clock_effect.due_to_clocks(roster, period, coverage)
  duties = timelines.map(timeline => Duty.of(timeline, period))
  Findings { roster, period, coverage, due_to_clocks, duties }
}

// In the report's dates, there's a minute that the client needs and nobody works for them.
pub spec fn has_gap(client: Client, roster: Roster, period: Period) -> Bool {
  any minute in period.span.start..period.span.end {
    is_needed(client, minute) and not is_staffed(client, roster.assistants, minute)
  }
}

pub fn Findings.has_problems(self) -> Bool {
  @coverage.any(client => client.uncovered.has_any_of(@period.span))
    or @duties.any(duty => not duty.short_rests.is_empty() or not duty.clashes.is_empty())
}

// Finds the rests between shifts that are too short.
import ./minutes { Minutes, Span }

// `rest` is all of the time off between two shifts.
pub spec fn is_rest(shifts: Minutes, rest: Span) -> Bool {
  shifts.has(rest.start - 1)
    and shifts.has(rest.end)
    and every minute in rest.start..rest.end { not shifts.has(minute) }
}

// Returns the rests of under `least` minutes that end in `report_span`. A rest belongs to the
// report in which the next shift starts, so it's in only one week's.
pub fn short_rests(shifts: Minutes, least: Int, report_span: Span) -> List<Span> {
  claim every rest: Span {
    result.has(rest)
      == (is_rest(shifts, rest) and rest.end - rest.start < least and report_span.has(rest.end))
  }

  between_runs(shifts).filter(rest => rest.length() < least and report_span.has(rest.end))
}

fn between_runs(shifts: Minutes) -> List<Span> {
  claim every rest: Span { result.has(rest) == is_rest(shifts, rest) }

  runs = shifts.runs
  var rests = List<Span>()
  for at in 1..runs.size {
    invariant every rest: Span {
      rests.has(rest)
        == any i in 1..at { rest.start == runs[i - 1].end and rest.end == runs[i].start }
    }

    rests.push(Span { start: runs[at - 1].end, end: runs[at].start })
  }

  proof minutes.runs_are_whole(shifts)
  rests
}

test "a rest of exactly the least length is long enough" {
  shifts = Minutes.of([0, 15, 29].map(start => Span { start, end: start + 5 }))
  expect short_rests(shifts, 10, Span { start: 0, end: 40 }) == [Span { start: 20, end: 29 }]
}

test "a rest belongs to the dates in which the next shift starts" {
  shifts = Minutes.of([0, 10].map(start => Span { start, end: start + 5 }))
  expect short_rests(shifts, 10, Span { start: 0, end: 10 }) == []
  expect short_rests(shifts, 10, Span { start: 10, end: 20 }) == [Span { start: 5, end: 10 }]
}

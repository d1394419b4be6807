// Writes the findings as text.
import unicode
import ./calendar
import ./findings { Findings }
import ./minutes { Span }
import ./wording { length_text, span_text }

pub fn text(findings: Findings) -> Text {
  [title(findings), gaps(findings), rests(findings), shifts(findings), totals(findings)].join("\n")
}

fn title(findings: Findings) -> Text {
  days = findings.period.days
  "{calendar.day_text(days.start)} to {calendar.day_text(days.end - 1)} in {findings.roster.zone.name}\n"
}

fn gaps(findings: Findings) -> Text {
  Findings { roster, period, .. } = findings
  var rows = List<(Int, List<Text>)>()
  for coverage in findings.coverage {
    client = coverage.client.person
    for gap in coverage.uncovered.touching(period.span) {
      rows.push(
        (
          gap.start,
          [
            client.name,
            span_text(roster.zone, gap, period.window),
            span_text(client.zone, gap, period.window),
            length_text(coverage.uncovered.count_in(inside(gap, period.span))),
            edge_note(gap, period.span),
          ],
        )
      )
    }
  }

  rows.sort_by_int(row => row.0)
  headings: List<Text> = ["client", "agency's time", "client's time", "length"]
  section("Uncovered periods", headings, rows.map(row => row.1))
}

fn rests(findings: Findings) -> Text {
  Findings { roster, period, .. } = findings
  var rows = List<List<Text>>()
  for duty in findings.duties {
    for rest in duty.short_rests {
      rows.push([
        duty.timeline.person.name,
        span_text(roster.zone, rest, period.window),
        length_text(rest.length()),
      ])
    }
  }

  name = "Rests under {length_text(period.least_rest)}"
  section(name, ["assistant", "agency's time", "length"], rows)
}

fn shifts(findings: Findings) -> Text {
  Findings { roster, period, .. } = findings
  var rows = List<List<Text>>()
  for duty in findings.duties {
    for shift in duty.shifts.touching(period.span) {
      counted = inside(shift, period.span)
      worked = duty.worked.count_in(counted)
      rows.push([
        duty.timeline.person.name,
        span_text(roster.zone, shift, period.window),
        length_text(worked),
        length_text(counted.length() - worked),
        edge_note(shift, period.span),
      ])
    }
  }

  section("Shifts", ["assistant", "agency's time", "worked", "breaks"], rows)
}

fn totals(findings: Findings) -> Text {
  dates = findings.period.span
  var clients = List<List<Text>>()
  for coverage in findings.coverage {
    needed = coverage.needed.count_in(dates)
    uncovered = coverage.uncovered.count_in(dates)
    not_needed = coverage.worked.without(coverage.needed).count_in(dates)
    lengths = [needed, needed - uncovered, uncovered, not_needed].map(total => length_text(total))
    clients.push([coverage.client.person.name] + lengths)
  }

  var assistants = List<List<Text>>()
  for duty in findings.duties {
    assistants.push([duty.timeline.person.name, length_text(duty.worked.count_in(dates))])
  }

  headings: List<Text> = ["client", "needed", "covered", "uncovered", "staffed but not needed"]
  section("Clients' totals", headings, clients)
    + "\n"
    + section("Assistants' totals", ["assistant", "worked"], assistants)
}

// A row shows the whole of its span, but counts only the part in the report's dates. That way no
// minute is counted in two weeks' reports.
fn inside(span: Span, dates: Span) -> Span {
  span.overlap(dates) else panic("only spans that touch the report's dates are listed")
}

fn edge_note(span: Span, dates: Span) -> Text {
  if inside(span, dates) == span { "" } else { "(in these dates)" }
}

fn section(name: Str, take headings: List<Text>, take rows: List<List<Text>>) -> Text {
  if rows.is_empty() { return "{name}: none\n" }
  rows.insert(0, headings)
  var text = "{name}\n"
  for line in unicode.format_table(rows, []).lines() { text.add("  {line.trim_end()}\n") }
  text
}

// Writes the findings as text.
import unicode
import ./calendar
import ./findings { Findings }
import ./minutes { Span }
import ./wording { length_text, span_text }

pub fn text(findings: Findings) -> Text { [title(findings), gaps(findings)].join("\n") }

fn title(findings: Findings) -> Text {
  days = findings.period.days
  "{calendar.day_text(days.start)} to {calendar.day_text(days.end - 1)} in {findings.roster.zone.name}\n"
}

fn gaps(findings: Findings) -> Text {
  Findings { roster, period, .. } = findings
  var rows = List<(Int, List<Text>)>()
  for coverage in findings.coverage {
    client = coverage.client.person
    for gap in coverage.uncovered.touching(period.span) {
      rows.push(
        (
          gap.start,
          [
            client.name,
            span_text(roster.zone, gap, period.window),
            span_text(client.zone, gap, period.window),
            length_text(coverage.uncovered.count_in(inside(gap, period.span))),
            edge_note(gap, period.span),
          ],
        )
      )
    }
  }

  rows.sort_by_int(row => row.0)
  headings: List<Text> = ["client", "agency's time", "client's time", "length"]
  section("Uncovered periods", headings, rows.map(row => row.1))
}

// A row shows the whole of its span, but counts only the part in the report's dates. That way no
// minute is counted in two weeks' reports.
fn inside(span: Span, dates: Span) -> Span {
  span.overlap(dates) else panic("only spans that touch the report's dates are listed")
}

fn edge_note(span: Span, dates: Span) -> Text {
  if inside(span, dates) == span { "" } else { "(in these dates)" }
}

fn section(name: Str, take headings: List<Text>, take rows: List<List<Text>>) -> Text {
  if rows.is_empty() { return "{name}: none\n" }
  rows.insert(0, headings)
  var text = "{name}\n"
  for line in unicode.format_table(rows, []).lines() { text.add("  {line.trim_end()}\n") }
  text
}

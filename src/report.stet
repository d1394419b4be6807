// Writes the findings as text.
import unicode
import ./calendar
import ./coverage { Coverage, Totals }
import ./drawing { Mark }
import ./findings { Findings }
import ./local_view
import ./minutes { Span }
import ./roster { Client }
import ./wording { length_text, span_text }

pub fn everything(findings: Findings) -> Text {
  [problems(findings), shifts(findings), totals(findings), views(findings)].join("\n")
}

pub fn problems(findings: Findings) -> Text {
  var parts: List<Text> = [title(findings), changes(findings), gaps(findings), rests(findings)]
  if findings.duties.any(duty => not duty.clashes.is_empty()) { parts.push(clashes(findings)) }
  parts.join("\n")
}

// This is fit to send to the client.
pub fn for_client(findings: Findings, coverage: Coverage) -> Text {
  [local_view.text(findings, coverage), local_view.key].join("\n")
}

fn title(findings: Findings) -> Text {
  days = findings.period.days
  "{calendar.day_text(days.first)} to {calendar.day_text(days.last)} in {findings.roster.zone.name}\n"
}

// Lists the changes in the report's dates, and any between those and the roster's drawing.
fn changes(findings: Findings) -> Text {
  Findings { roster, period, .. } = findings
  relevant = Span {
    start: min(period.span.start, period.baseline),
    end: max(period.span.end, period.baseline + 1),
  }

  var rows = List<(Int, List<Text>)>()
  for zone in roster.zones() {
    for at in 1..zone.stretches.size {
      minute = zone.stretches[at].span.start
      if not relevant.has(minute) { continue }
      before = zone.stretches[at - 1].offset
      after = zone.stretches[at].offset
      direction = if after > before { "forward" } else { "back" }
      cells: List<Text> = [
        zone.name,
        calendar.reading_text(minute + roster.zone.offset_at(minute)),
        calendar.reading_text(minute + before),
        "{direction} {length_text((after - before).abs())}, to {calendar.offset_text(after)}",
      ]
      rows.push((minute, cells))
    }
  }

  section("Clock changes", ["zone", "agency's time", "old clock", "change"], in_time_order(rows))
}

fn gaps(findings: Findings) -> Text {
  Findings { roster, period, .. } = findings
  var rows = List<(Int, List<Text>)>()
  for at, coverage in findings.coverage {
    client = coverage.client.person
    for gap in coverage.uncovered.touching(period.span) {
      counted = inside(gap, period.span)
      cells: List<Text> = [
        client.name,
        span_text(roster.zone, gap, period.window),
        span_text(client.zone, gap, period.window),
        length_text(counted.length()),
        length_text(findings.due_to_clocks[at].count_in(counted)),
        edge_note(gap, period.span),
      ]
      rows.push((gap.start, cells))
    }
  }

  headings: List<Text> = ["client", "agency's time", "client's time", "length", "due to clocks"]
  section("Uncovered periods", headings, in_time_order(rows))
}

fn views(findings: Findings) -> Text {
  var parts = findings.coverage.map(coverage => local_view.text(findings, coverage))
  parts.push(local_view.key)
  parts.join("\n")
}

// Each row comes with its minute.
fn in_time_order(rows: [(Int, List<Text>)]) -> List<List<Text>> {
  rows.sorted_by(row => row.0).map(row => row.1)
}

fn rests(findings: Findings) -> Text {
  Findings { roster, period, .. } = findings
  var rows = List<List<Text>>()
  for duty in findings.duties {
    for rest in duty.short_rests {
      rows.push([
        duty.timeline.person.name,
        span_text(roster.zone, rest, period.window),
        length_text(rest.length()),
      ])
    }
  }

  name = "Rests under {length_text(period.least_rest)}"
  section(name, ["assistant", "agency's time", "length"], rows)
}

fn clashes(findings: Findings) -> Text {
  Findings { roster, period, .. } = findings
  var rows = List<(Int, List<Text>)>()
  for duty in findings.duties {
    for clash in duty.clashes {
      cells: List<Text> = [
        duty.timeline.person.name,
        span_text(roster.zone, clash.span, period.window),
        marks_text(clash.marks, roster.clients),
        length_text(inside(clash.span, period.span).length()),
        edge_note(clash.span, period.span),
      ]
      rows.push((clash.span.start, cells))
    }
  }

  section("Clashes", ["assistant", "agency's time", "between", "length"], in_time_order(rows))
}

// As in "Acme Dental, Bright Legal, break".
fn marks_text(marks: [Mark], clients: [Client]) -> Text {
  var names = List<Text>()
  for client in clients {
    if marks.has(:client(client.letter)) { names.push(client.person.name) }
  }

  if marks.has(:on_break) { names.push("break") }
  names.join(", ")
}

fn shifts(findings: Findings) -> Text {
  Findings { roster, period, .. } = findings
  var rows = List<List<Text>>()
  for duty in findings.duties {
    for shift in duty.shifts.touching(period.span) {
      counted = inside(shift, period.span)
      worked = duty.worked.count_in(counted)
      rows.push([
        duty.timeline.person.name,
        span_text(roster.zone, shift, period.window),
        length_text(worked),
        length_text(counted.length() - worked),
        edge_note(shift, period.span),
      ])
    }
  }

  section("Shifts", ["assistant", "agency's time", "worked", "breaks"], rows)
}

fn totals(findings: Findings) -> Text {
  report_span = findings.period.span
  var clients = List<List<Text>>()
  for coverage in findings.coverage {
    Totals { needed, covered, uncovered, not_needed } = coverage.totals(report_span)
    lengths = [needed, covered, uncovered, not_needed].map(total => length_text(total))
    clients.push([coverage.client.person.name] + lengths)
  }

  var assistants = List<List<Text>>()
  for duty in findings.duties {
    assistants.push([duty.timeline.person.name, length_text(duty.worked.count_in(report_span))])
  }

  headings: List<Text> = ["client", "needed", "covered", "uncovered", "staffed but not needed"]
  section("Clients' totals", headings, clients)
    + "\n"
    + section("Assistants' totals", ["assistant", "worked"], assistants)
}

// A row shows the whole of its span, but counts only the part in the report's dates. That way no
// minute is counted in two weeks' reports.
fn inside(span: Span, report_span: Span) -> Span {
  span.overlap(report_span) else panic("only spans that touch the report's dates are listed")
}

fn edge_note(span: Span, report_span: Span) -> Text {
  if inside(span, report_span) == span { "" } else { "(in these dates)" }
}

fn section(name: Str, take headings: List<Text>, take rows: List<List<Text>>) -> Text {
  if rows.is_empty() { return "{name}: none\n" }
  rows.insert(0, headings)
  var text = "{name}\n"
  for line in unicode.format_table(rows, []).lines() { text.add("  {line.trim_end()}\n") }
  text
}

import ./samples { in_utc, roster_of, utc }

// Acme needs 09:00 to 13:00 on Mondays in London, which in winter is 17:00 to 21:00 in Manila. Each
// strip is an assistant's Monday from 16:00, with a column for each hour.
fn uncovered(date: Str, strips: [Str]) -> List<Text> {
  var text = "client A Acme in London\n    9   13\nMon ####\nclient B Bo in London\n    9   13\n"
  for number, strip in strips { text.add("assistant No{number}\n    16  20\nMon {strip}\n") }
  roster = roster_of(text)
  window = Span { start: utc("{date} 00:00"), end: utc("{date} 23:00") }
  timelines = roster.assistants.map(assistant => Timeline(assistant, window))
  in_utc(Coverage.of(roster.clients[0], timelines, window).uncovered.runs)
}

test "a gap appears when the client's clock changes" {
  expect uncovered("2027-03-22", [".AAAA"]) == []
  expect uncovered("2027-03-29", [".AAAA"]) == ["03-29 08:00 to 03-29 09:00"]
}

test "a break, or time with another client, isn't coverage" {
  expect uncovered("2027-03-22", [each(".A~AA", ".ABAA", ".A.AA")])
    == ["03-22 10:00 to 03-22 11:00"]
}

test "assistants can cover for each other" {
  expect uncovered("2027-03-22", [".A~A", "..AAA"]) == []
}

test "with no assistants, all of the need is uncovered" {
  expect uncovered("2027-03-22", []) == ["03-22 09:00 to 03-22 13:00"]
}

// Jo has a drawing for each strip, which is as above.
fn uncovered_by_one(strips: [Str]) -> List<Text> {
  uncovered("2027-03-22", [strips.join("\nhours\n    16  20\nMon ")])
}

test "an assistant's drawings add up, and time off gives way" {
  expect uncovered_by_one([".AA", "..AAA", "....."]) == []
}

test "an assistant covers nobody during a clash" {
  expect uncovered_by_one([".AAAA", each("..B", "..~"), "..A"]) == ["03-22 10:00 to 03-22 11:00"]
}

// Returns the start, the minutes in a column, the indent and the width.
fn measures(text: Str) -> (Int, Int, Int, Int) {
  ruler = Ruler.parse(Line { file: "f", number: 1, text })
  (ruler.scale.start, ruler.scale.column_minutes, ruler.indent, ruler.width)
}

test measures {
  "    0     6     12    18"   => (0, 60, 4, 24)
  "0     6     12    18    24" => (0, 60, 0, 24)
  "  6   8   10"               => (360, 30, 2, 12)
  "08  09  10"                 => (480, 15, 0, 12)
  "22 23 0  1"                 => (1320, 20, 0, 12)
  "22 23 24 1"                 => (1320, 20, 0, 12)
  "18    0     6     12    18" => (1080, 60, 0, 24)
}

fn refusal(text: Str) -> Text {
  _ = measures(text) catch e { return e.message }
  "accepted"
}

test refusal {
  "9"            => "f:1: a ruler needs at least two hours"
  "9  10 noon"   => "f:1: `noon` isn't an hour from 0 to 24"
  "24 25"        => "f:1: `25` isn't an hour from 0 to 24"
  "8  9  10  11" => "f:1: the hours aren't evenly spaced: see column 11"
  "0  12 0  12"  => "f:1: a ruler can't be longer than 24 hours"
  "0      1"     => "f:1: 60 minutes don't divide into 7 columns"
  "0\t1"         => "f:1: line up a drawing with spaces, not tabs"
}

test "a 12-hour clock, or a missing hour, is refused" {
  expect refusal(each("11 12 1  2", "9       5", "12  1", "1  2  4", "3  3")) == "f:1: {steps_hint}"
}

test "a ruler can't start at 24, which could be either of its day's midnights" {
  expect refusal("24  2   4")
    == "f:1: a ruler can't start at 24: start at 0, and name the day that begins then"
}

test "wherever a ruler has 24, that's the end of its day" {
  (step, before, after) = (each(1..=12), each(0..=24), each(0..=2))
  if before + after == 0 or (before + after) * step > 24 { return }
  var text = ""
  for at in -before..=after {
    text.add((if at == 0 { "24" } else { "{(at * step).floor_mod(24)}" }).pad_end(3))
  }

  (start, column_minutes, _, _) = measures(text) catch _ {
    expect before == 0
    return
  }

  expect start + 3 * before * column_minutes == 24 * 60
}

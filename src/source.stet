// The lines of an input file, and how to point at a mistake in one.

pub data File { name: Text, text: Text }

pub data Line { file: Text, number: Int, text: Text }

// The input can't be used. The message says where and why.
pub data Mistake { message: Text }

// Leaves out blank lines and comments. A line keeps its indent, since drawings go by columns.
pub fn File.lines(self) -> List<Line> {
  var lines = List<Line>()
  for index, text in @text.trim_prefix("\u{feff}").lines() {
    if text.is_blank() or text.trim_start().starts_with("#") { continue }
    line = Line { file: @name, number: index + 1, text: text.trim_end() }

    // Names are printed, so they mustn't be able to control the terminal.
    if line.text.chars.any(c => c != '\t' and c.is_unsafe_to_print()) {
      fail line.mistake("there's a control character in this line")
    }

    lines.push(line)
  }

  lines
}

pub fn Line.words(self) -> List<Str> { @text.words().list() }

pub fn Line.mistake(self, message: Str) -> Mistake {
  Mistake { message: "{@file}:{@number}: {message}" }
}

test "a file from Windows reads the same, and lines keep their numbers" {
  file = File { name: "f", text: "\u{feff}# note\r\n\r\n  0  1 \r\n" }
  expect file.lines() == [Line { file: "f", number: 3, text: "  0  1" }]
}

test "a control character is refused" {
  expect File { name: "f", text: "a\u{1b}[2J" }.lines() fails Mistake {
    message: "f:1: there's a control character in this line",
  }
}

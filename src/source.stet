// The lines of an input file, and how to point at a mistake in one.
import unicode

pub data File { name: Text, text: Text }

pub data Line { file: Text, number: Int, text: Text }

// The input can't be used. The message says where and why.
pub data Mistake { message: Text }

// Leaves out blank lines and comments. A line keeps its indent, since drawings go by columns.
pub fn File.lines(self) -> List<Line> {
  var lines = List<Line>()
  for index, text in @text.trim_prefix("\u{feff}").lines() {
    if text.is_blank() { continue }
    line = Line { file: @name, number: index + 1, text: text.trim_end() }

    // Names are printed, so they mustn't be able to control the terminal. And what an editor shows
    // as a line of its own mustn't be skipped as the rest of a comment.
    if line.text.chars.any(c => c != '\t' and c.is_unsafe_to_print()) {
      fail line.mistake("there's a control character in this line")
    }

    if not is_comment(text) { lines.push(line) }
  }

  lines
}

// Clients draw with `#` too, and skipping a strip that has lost its day would hide the hours that
// it asks for. So an indented comment has to look like one: a `#`, one space and a word.
fn is_comment(text: Str) -> Bool {
  if text.starts_with("#") { return true }
  note = text.trim_start().strip_prefix("# ") else return false
  note.get(0) is some(first) and first is not '#' | '.' | '~' | ' '
}

pub fn Line.words(self) -> List<Str> { unicode.words(@text) }

pub fn Line.mistake(self, message: Str) -> Mistake {
  Mistake { message: "{@file}:{@number}: {message}" }
}

test "a file from Windows reads the same, and lines keep their numbers" {
  file = File { name: "f", text: "\u{feff}# note\r\n\r\n  0  1 \r\n" }
  expect file.lines() == [Line { file: "f", number: 3, text: "  0  1" }]
}

test is_comment {
  "# note"     => true
  "########"   => true
  "  # note"   => true
  "Mon ##"     => false
  "  ##..# ##" => false
  "\t#"        => false
  "  ## Mon"   => false
  "  #  Mon"   => false
  "  # ~#"     => false
}

test "a control character is refused" {
  expect File { name: "f", text: "a\u{1b}[2J" }.lines() fails Mistake {
    message: "f:1: there's a control character in this line",
  }
}

test "a comment can't hide a line that follows another kind of line break" {
  line_break = each("\r", "\u{2028}")
  expect File { name: "f", text: "# note{line_break}Mon ####" }.lines() fails Mistake {
    message: "f:1: there's a control character in this line",
  }
}

test "after any of Unicode's line breaks, a strip is read or the file is refused" (
  before: List<Bool>,
) {
  line_break = each("\n", "\r\n", "\r", "\u{b}", "\u{c}", "\u{85}", "\u{2028}", "\u{2029}")
  start = each("", " ", "#", "# note", "  # note", "Tue ##")
  earlier = before.map(is_note => if is_note { "# note{line_break}" } else { line_break })
  text = "{earlier.join("")}{start}{line_break}Mon ####"
  lines = File { name: "f", text }.lines() catch _ {
    expect not line_break.ends_with("\n")
    return
  }

  expect lines.last()?.text == "Mon ####"
}

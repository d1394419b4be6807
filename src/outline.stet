// Groups a roster's lines by what they belong to. It goes only by each line's first word.
import ./source { File, Line }

pub type Keyword = agency | drawn | client | assistant

// A line that starts with a keyword, and the lines under it. Its `leave` lines are kept apart from
// the rest, since they belong to no drawing.
pub data Section { keyword: Keyword, heading: Line, body: List<Line>, leave: List<Line> }

pub fn split_into_sections(file: File) -> List<Section> {
  var sections = List<Section>()
  for line in file.lines() {
    if Keyword.from_name(line.words()[0]) is some(keyword) {
      sections.push(Section { keyword, heading: line, body: [], leave: [] })
    } else if line.words() is ["leave", ..] {
      if sections.last()?.keyword != :assistant {
        fail line.mistake("a `leave` line has to be under an assistant")
      }

      sections[sections.size - 1].leave.push(line)
    } else if sections.last() is some(last) and last.keyword is :client | :assistant {
      sections[sections.size - 1].body.push(line)
    } else if is_hours_line(line) {
      fail line.mistake("an `hours` line has to be under a client or an assistant")
    } else {
      fail line.mistake("expected a line that starts with agency, drawn, client or assistant")
    }
  }

  sections
}

pub fn is_hours_line(line: Line) -> Bool {
  // The first test saves splitting every ruler and strip into words.
  line.text.contains("hours") and line.words() is ["hours", ..]
}

// The lines of one drawing. Its `heading` is its `hours` line, or else the person's heading.
pub data Block { heading: read Line, lines: [Line] }

// Each `hours` line starts a drawing, and the first drawing may do without one.
pub fn Section.blocks(self) -> List<Block> {
  var blocks = List<Block>()
  if not (@body.first() is some(line) and is_hours_line(line)) {
    blocks.push(block_under(@heading, @body))
  }

  for at, line in @body {
    if is_hours_line(line) { blocks.push(block_under(line, @body[at + 1..])) }
  }

  blocks
}

fn block_under(heading: Line, below: [Line]) -> Block {
  end = below.find_where(line => is_hours_line(line)) else below.size
  Block { heading, lines: below[..end] }
}

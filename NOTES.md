# Notes

## Rules that must always hold
1. Every minute that a client needs and nobody works for them is reported, and no other minute is.
2. A break, or time given to another client, never counts as coverage. So no assistant's minute
   covers two clients.
3. Every worked minute is counted once, even when drawings overlap, or a local hour repeats or is
   skipped.
4. A bar that runs off one day and onto the next is one shift.
5. Every clash in the report's dates is reported. So is every rest that's too short, even between
   Sunday and Monday, or across the start of the report.
6. The order of a person's drawings never changes who is covered, on duty or in a clash.
7. Leave takes away the shifts that start on its dates, and nothing else.
8. A drawing or a date that can't be placed for certain is refused, and never guessed at. So are
   these slips, in whichever file, order or place they come: a `#` note or a date in a name, old
   hours with no `to` under new ones, an option with two values, a zone in an assistant's name, and
   one assistant under two spellings. README.md gives each slip's rule and its limits.

## Other rules

### Reading a roster
- Lines end with LF or CR LF. Any other line break is skipped if it's alone on a line, and so is a
  form feed or an extra CR at a line's end. Anywhere else they're refused, even in a comment. So is
  any other control character but a tab, and any mark that changes the text's direction.
- A comment may be indented if it starts with one `#`, one space and a word. Any other indented `#`
  is taken for a strip with no day, and is refused. So is a ruler with no room for a day on its
  left.
- A person's lines end with their file, or at an `agency` or `drawn` line. An `hours` line that's
  under no person is refused, and so is a `leave` line that's under no assistant. Either is refused
  if it's malformed, or if its dates run backward.
- An `hours` line is also refused if it has no ruler below it, or a zone that isn't in the table.
  Under a client, any `in` is refused, even for their own zone.
- A `leave` line neither starts nor ends a drawing.
- A drawing's dates are on the drawing's clock, and may lie outside the clock table.
- A drawing has one ruler. It reaches one step past its last hour, and 24 hours at most. A mark
  beyond it is refused, and so is a day that's drawn twice. Midnight is 0 or 24, but a ruler can't
  start at 24.
- If several of an assistant's drawings are refused because an earlier one has no `to`, the message
  points at the first of them in the file.

### Letters and names
- A client's letter is any letter that's one column wide, and `A` isn't `a`.
- Two clients may have the same name. The tables give names, so only the local views tell them
  apart.
- Symbols count in telling two assistants apart, so `Jo+` and `Jo ★` aren't `Jo`. The punctuation
  that doesn't count is what Unicode calls so, and the marks that pass for an apostrophe, such as
  `´` and `ʼ`.
- In a name, a digit of any script counts as a digit. A date's shape is four, two and two digits
  with any kind of dash between, even inside a word, and whether or not there's such a date.
- A zone is noticed in an assistant's name whatever its case and punctuation, as in `Jo, new york`.
  If the table has Santiago or America/Santiago, write `assistant Jose Santiago in Manila`. The word
  `in` only counts between spaces, so `Jae-in` is a name.

### Coverage, shifts and leave
- A client needs a repeated time twice, so 01:00 to 01:30 on that night is two separate half hours.
- If an assistant's clock shows 01:30 twice, their drawing means the first. A night that ends at
  01:30 doesn't cover the second 01:00 to 01:30, and one that starts at 01:30 does. A break from
  01:30 to 02:00 lasts an hour and a half.
- A shift is an unbroken run of work and breaks, from any of the assistant's drawings. Any time off
  ends it, so a split shift has a rest in the middle, which may be too short.
- A break isn't work or rest, even at the start or end of a shift.
- The real clocks pick the shifts that leave takes, even if a clock change moves one onto or off a
  date of leave.

### The report
- Clock changes are listed for the roster's zones, in the report's dates and between those and
  `drawn`, be it earlier or later. The roster's zones include every drawing's and every person's,
  even if no strip in the report's dates is on that clock.
- Without `drawn`, a gap is only put down to a clock that changes after the report's first minute,
  so the week after a change shows its gaps with 0h00 due to clocks.
- A shift, a gap or a clash that crosses the report's edge is shown whole, and marked "(in these
  dates)", since only those minutes are counted. One that goes on for a day past the edge, or for
  `--rest` before it if that's longer, says "or earlier" or "or later".
- Two times get their offsets if the clock changes between them, or shows either of them twice. An
  end time goes by the minute before it, so a shift that ends as 02:00 is skipped ends at 02:00.
- A local view covers the same minutes as the report, so a client's first and last days may be part
  days. Its columns are half hours.
- No local view names an assistant while they're in a clash, and `--client` prints no clashes.
- The exit code is 3 if the output couldn't be written.

# Notes

## Open questions
SPEC.md is a short brief, so these were decided without the owner.

- **How short is a short rest?** SPEC.md gives no figure. It's under 11 hours, unless `--rest` says
  otherwise.
- **Does a client need a repeated time once or twice?** Twice. A client who needs 01:00 to 01:30 on
  that night needs two separate half hours, which may report a gap that nobody minds. The
  alternative is to read their bars once, as an assistant's are.
- **Which 01:30 does an assistant mean, if their own clock shows it twice?** The first. A night that
  ends at 01:30 doesn't cover the second 01:00 to 01:30, and one that starts at 01:30 does. A break
  from 01:30 to 02:00 lasts an hour and a half. The alternative is the second 01:30.
- **Can a client need two assistants at once?** No. One assistant covers a minute, and a second adds
  nothing.
- **Should `drawn` be required?** It isn't. Without it, a gap is only put down to a clock that
  changes after the report's first minute. So the week after a change shows its gaps with 0h00 due
  to clocks, and so does a week that starts on the very minute of one, as a Manila Sunday can with
  Sydney's.
- **May two clients have the same name?** Yes. The tables give names and not letters, so only the
  local views tell the two apart. The alternative is to refuse the second, or to print the letters.

## Rules that must always hold
1. Every minute that a client needs and nobody works for them is reported, and no other minute is.
2. A break, or time given to another client, never counts as coverage.
3. Every worked minute is counted once, even when a local hour repeats or is skipped.
4. A bar that runs off one day and onto the next is one shift.
5. Every rest that's too short is reported, even between Sunday and Monday, or across the start of
   the report.
6. A drawing or a date that can't be placed for certain is refused, and never guessed at.

## Other rules
- A shift is an unbroken run of work and breaks. Any time off ends it, so a split shift has a rest
  in the middle, which may be too short.
- A break isn't work or rest, even at the start or end of a shift.
- A shift or a gap that crosses the report's edge is shown whole, and marked "(in these dates)",
  since only those minutes are counted. One that goes on for a day past the edge, or for `--rest`
  before it if that's longer, says "or earlier" or "or later".
- A short rest is in the report in which the next shift starts. A rest of exactly `--rest` is long
  enough.
- `drawn` means the clocks as that date starts at the agency. Clock changes are listed for the
  roster's zones, in the report's dates and between those and `drawn`, be it earlier or later.
- A local view covers the same minutes as the report, so a client's first and last days may be part
  days. Its columns are half hours, and one with any uncovered minute shows `!`.
- Two times get their offsets if the clock changes between them, or shows either of them twice. An
  end time goes by the minute before it, so a shift that ends as 02:00 is skipped ends at 02:00.
- With `--client`, the exit code is only about that client's uncovered periods.
- A drawing has one ruler. It reaches one step past its last hour, and 24 hours at most. A mark
  beyond it is refused, and so is a day that's drawn twice. Midnight is 0 or 24, but a ruler can't
  start at 24.
- A comment may be indented if it starts with one `#`, one space and a word. Any other indented `#`
  is taken for a strip with no day, and is refused. So is a ruler with no room for a day on its
  left.
- Lines end with LF or CR LF. Any other line break, control character or mark that changes the
  text's direction is refused, even in a comment.
- A client's letter is any letter that's one column wide, and `A` isn't `a`. Two assistants can't
  have the same name, whatever its case.
- An assistant whose name has the word `in` needs a zone, so that `Jo in New York` is refused and
  isn't taken for a name. So does one with another zone of the table after its first word, as in
  `Jo (London)`. If the table has Santiago, write `assistant Jose Santiago in Manila`.
- The exit code is 3 if the output couldn't be written.

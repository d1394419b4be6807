# Notes

## Open questions
The ticket doesn't settle this, so it was decided without the owner.

- **Are symbols punctuation, in telling two assistants apart?** They aren't, so `Jo+` and `Jo ★` are
  other people than `Jo`. Punctuation is what Unicode calls so, and the marks that pass for an
  apostrophe, such as `´` and `ʼ`.

## Rules that must always hold
1. Every minute that a client needs and nobody works for them is reported, and no other minute is.
2. A break, or time given to another client, never counts as coverage.
3. Every worked minute is counted once, even when a local hour repeats or is skipped.
4. A bar that runs off one day and onto the next is one shift.
5. Every rest that's too short is reported, even between Sunday and Monday, or across the start of
   the report.
6. A drawing or a date that can't be placed for certain is refused, and never guessed at.
7. No assistant's minute covers two clients or is counted twice, and every clash in the report's
   dates is reported.
8. The order of a person's drawings never changes who is covered, on duty or in a clash.
9. Leave takes away the shifts that start on its dates, and nothing else.
10. These slips are refused, in whichever file, order or place they come: a `#` note or a date in a
    name, old hours with no `to` under new ones, an option with two values, a zone in an assistant's
    name, and one assistant under two spellings. README.md gives each rule and its limits.

## Other rules
- A client needs a repeated time twice, so 01:00 to 01:30 on that night is two separate half hours.
- If an assistant's clock shows 01:30 twice, their drawing means the first. A night that ends at
  01:30 doesn't cover the second 01:00 to 01:30, and one that starts at 01:30 does. A break from
  01:30 to 02:00 lasts an hour and a half.
- One assistant covers a minute, and a second adds nothing.
- Two clients may have the same name. The tables give names, so only the local views tell them
  apart.
- `hours [from DATE] [to DATE] [in ZONE]` starts a drawing for the person above it in the same file.
  An `agency` or `drawn` line ends a person, so an `hours` line under one is refused. So is a
  malformed one, one with no ruler below it, `to` before `from`, an unknown zone, any `in` under a
  client, and a dated strip outside its drawing's dates.
- A drawing's dates pick whole strips, by the day that each is drawn for on the drawing's clock.
  They may lie outside the clock table. A dated strip replaces its weekday in its own drawing only.
- A client needs a minute if any of their drawings does. For an assistant, time off gives way to any
  mark, and the same mark counts once. Shifts and rests are the person's.
- If several of an assistant's drawings are refused because an earlier one has no `to`, the message
  points at the first of them in the file. A shared `~` isn't a shared letter.
- A minute at which an assistant's drawings have different marks is a clash. They cover and staff
  nobody, and no local view names them. They're on duty, and it's one worked minute.
- A clash in the report's dates gives exit code 1, and a `Clashes` table after the rests, which is
  otherwise left out. A row is an unbroken run of the same marks. `--client` prints no clashes.
- An uncovered minute is due to clocks if one of an assistant's drawings would cover that local
  time, with no clash, had every clock stayed as on that drawing's date. That's its `from`, if it's
  later than `drawn` or its default. The dates of a client's drawings play no part in this.
- A `from` that stands in for `drawn` means the clocks as that date starts at the agency, whatever
  clock the drawing is on. If that's past the end of the clock table, it's accepted, and no gap is
  put down to clocks on that drawing's account.
- `leave DATE [to DATE]` may be anywhere under an assistant's heading, in the same file, and neither
  starts nor ends a drawing. Its dates are inclusive, may overlap others, and may lie outside the
  clock table. A malformed one is refused, and so is `to` before the first date, or one that isn't
  under an assistant. An `agency` or `drawn` line ends the assistant.
- A shift is taken away if the assistant's own clock shows a date of leave as it starts. It goes
  whole, with its breaks and clashes, from every drawing, however long before the report it began.
  One that began before the leave is worked whole, so a shift that never ends is never taken away.
- A shift that leave takes away makes nothing due to clocks. What's drawn in an hour that the clock
  skips goes with the shift that it touches, or else by the date on which it's skipped.
- The real clocks pick the shifts that leave takes, even if a clock change moves one onto or off a
  date of leave. "Due to clocks" leaves out those same ones.
- A shift that began before the clock table starts on the date that it's drawn to, if all of the
  assistant's drawings are on their own clock. If not, the report is refused, but only if they have
  leave that early, and the shift goes on into the report's dates or the `--rest` before them.
- The roster's zones include every drawing's and every person's, even if no strip in the report's
  dates is on that clock.
- A shift is an unbroken run of work and breaks. Any time off ends it, so a split shift has a rest
  in the middle, which may be too short.
- A break isn't work or rest, even at the start or end of a shift.
- A shift, a gap or a clash that crosses the report's edge is shown whole, and marked "(in these
  dates)", since only those minutes are counted. One that goes on for a day past the edge, or for
  `--rest` before it if that's longer, says "or earlier" or "or later".
- A short rest is in the report in which the next shift starts. A rest of exactly `--rest` is long
  enough.
- `drawn` means the clocks as that date starts at the agency. Clock changes are listed for the
  roster's zones, in the report's dates and between those and `drawn`, be it earlier or later.
- `drawn` isn't required. Without it, a gap is only put down to a clock that changes after the
  report's first minute, so the week after a change shows its gaps with 0h00 due to clocks.
- A local view covers the same minutes as the report, so a client's first and last days may be part
  days. Its columns are half hours, and one with any uncovered minute shows `!`.
- Two times get their offsets if the clock changes between them, or shows either of them twice. An
  end time goes by the minute before it, so a shift that ends as 02:00 is skipped ends at 02:00.
- With `--client`, the exit code is only about that client's uncovered periods.
- A drawing has one ruler. It reaches one step past its last hour, and 24 hours at most. A mark
  beyond it is refused, and so is a day that's drawn twice. Midnight is 0 or 24, but a ruler can't
  start at 24.
- A comment may be indented if it starts with one `#`, one space and a word. Any other indented `#`
  is taken for a strip with no day, and is refused. So is a ruler with no room for a day on its
  left.
- Lines end with LF or CR LF. Any other line break, control character or mark that changes the
  text's direction is refused, even in a comment.
- A client's letter is any letter that's one column wide, and `A` isn't `a`.
- In a name, a digit of any script counts as a digit. A date's shape is four, two and two digits
  with any kind of dash between, even inside a word, and whether or not there's such a date.
- A zone is noticed in an assistant's name whatever its case and punctuation, as in `Jo, new york`.
  If the table has Santiago or America/Santiago, write `assistant Jose Santiago in Manila`. The word
  `in` only counts between spaces, so `Jae-in` is a name.
- The exit code is 3 if the output couldn't be written.

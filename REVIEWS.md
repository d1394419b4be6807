# Reviews

## 2027-01-07, at e6a529b
**No bug was found.**

### What was tried
- A separate model, in five-minute steps, matched the built program on 12,298 random rosters: gaps,
  "due to clocks", rests, clashes, shifts, totals, local views and the exit code. They had leave, up
  to four drawings a person, and reports of up to nine days. Their clocks changed at and across
  midnight, by half an hour, and by a whole day. The 16 given cases match too.
- The example roster cut short at every character, and 6,000 randomly damaged rosters and clock
  tables, gave no panic.
- Malformed and misplaced `leave` lines, the years 0000 and 9999, odd `--rest` values, Unicode
  spaces, other encodings, a file given twice, a link, a pipe, and a report given as the roster.
- 200 assistants and 52 clients for ten years took 2 to 7 seconds, even with a dated strip for every
  day or a drawing for every week. Weekly drawings took 0.8 GB with a 12-year clock table. With a
  130-year table they took 2.5 GB, and 2.2 GB for a report of one week.

### For the owner to decide
Each of these follows the written rules, but could hurt a user. All were run, and the worst is first.

1. **A note at the end of a heading is read as part of it.** Only a whole line can be a comment, so
   `client A Acme in New_York  # head office in London` puts Acme on London's clock. Say Acme needs
   Mon-Fri 09:00 to 13:00, and Jo works 17:00 to 21:00 in Manila. `--from 2027-02-08 --problems`
   then finds nothing and exits with 0. Without the note, it finds 20 uncovered hours. Likewise,
   `assistant Maria  # also does Bright Legal` is printed whole in the view that's sent to Acme, and
   `assistant Maria leave 2027-03-15 to 2027-03-19` is a name, so she takes no leave. Should such
   headings be refused?
2. **Leave inside a long shift does nothing, with no warning.** Jo has `leave 2027-02-08 to
   2027-02-19`, and a Mon-Sun strip with work from 09:00 to 17:00 and `~` for all other hours. That
   shift never starts, so the week of February 8 shows 40h00 covered, and exits with 0. So does a
   Mon-Fri strip that goes round the clock, with leave from Tuesday to Friday. Should the report say
   when someone works through a whole date of leave?
3. **A clock table that's cut short between lines is believed.** If it ends after `zone New_York
   -05:00`, its `dates` line still calls it complete. The gaps from March 15 vanish, and the exit
   code is 0.
4. **The same leave takes different work after a clock change** (the first question in NOTES.md).
   Jo, in Manila, works Mon-Fri 12:00 to 17:00 `in London`, and 13:00 to 17:00 `in New_York`. `leave
   2027-03-08` takes only the London hours. `leave 2027-03-15` takes New York's too, since the two
   now touch, and that gap has 0h00 due to clocks. And if Jo works only 11:00 to 15:00 `in
   New_York`, leave from Monday to Friday takes Friday's strip in summer, but not in winter, when it
   starts on Saturday in Manila.
5. **A zone is only noticed in a name if the table has it by that name.** With `zone Europe/London`,
   `assistant Jo In London` and `assistant Jo (London)` are accepted, on the agency's clock.
6. **A drawing that plays no part can get leave refused** (the second question in NOTES.md). Jo
   works round the clock, has `leave 2025-06-02`, and has `hours from 2028-01-01 in London`. With a
   table from 2026, a report on March 2027 is refused, with no file or line.

Two rules that the owner has settled still mislead as the notes say. Without `drawn`, the week after
a change has 0h00 due to clocks, even under `hours from 2027-01-04`. And summer hours `from
2027-03-14` have a gap that was drawn in them put down to the clocks.

## 2027-01-07, at 42334e5
**No bug was found.** This review looked where the one above didn't.

### What was tried
- A new model, minute by minute, matched the whole report to the character on 5,393 random rosters,
  also with `--problems` and `--client`. That includes the list of clock changes and the order of
  rows. It used 19 real zones from 2009 to 2028, rulers with columns down to a minute, letters
  outside ASCII, and a file for each person, some with CR LF or a byte-order mark.
- Both tickets' "same report as today". Of those rosters, 2,693 with no `leave` gave the same report
  as a build of 83abbe5, and 1,307 with no `hours` either gave the same as one of d3ff640.
- 126 control, invisible and space characters, each in six places. None could move a mark. NOTES.md
  says that every other line break is refused, but one that's alone on a line is skipped, and so is
  a form feed or an extra CR at a line's end. That hides nothing.
- Misspelled days and rulers, odd file names, a slow pipe in and out, and a full or closed output.
- Other large shapes: 5,000 assistants with 400 clients and 600 zones, a report of a century, a table
  up to 9999, a `--rest` of five years, 1,825 `leave` lines each, and a year of constant clashes.
  That last was the worst, at 8 seconds and 1.3 GB.

### For the owner to decide
None of these breaks a written rule, but each can exit with 0 when a client has nobody. All were run,
and the worst is first. Acme needs Mon-Fri 09:00 to 13:00 in New York, which Jo works, and the report
is `--from 2027-02-08` unless it says otherwise.

1. **New hours don't end the old ones.** Jo goes down to Mondays, so she gets a second drawing,
   `hours from 2027-02-01`, with only a Mon strip. The first has no `to`, so she still covers all
   five days, and the same letter makes no clash. With `hours to 2027-01-31` on the first, 16 hours
   are uncovered. Should the report say when an earlier drawing is still running?
2. **Commenting out a heading gives its drawings to the person above.** With `# assistant Jo` over
   her `hours from 2027-01-01`, Al is shown working her five nights. It's only refused if her first
   drawing has no `hours` line.
3. **A client who needs nothing gets no warning.** That happens when their only drawing has run out,
   as with `hours to 2026-12-31`, or when their only bar has lost its day and is at the margin, where
   `########` is a comment. `--problems` doesn't mention them.
4. **Names that look the same can be two people.** `D'Souza` and `D’Souza`, or `Jo` with and without
   a pasted zero-width space, cover two clients at once with no clash.
5. **A repeated option silently takes its last value.** `--client B --client A` checks only A, though
   B has nobody. With `--clocks` twice the first table is ignored, so if the second lacks New York's
   changes, the gaps from March 15 vanish.

One more case only misleads. A dated strip is judged on `drawn`'s clocks, whatever its date. With
`drawn 2027-01-04`, Jo's strip for 2027-06-08 from 22:00 has the hour before it put down to the
clocks, even if she was meant to start late that day.

# Reviews

## 2027-01-07, at e6a529b
**No bug was found.**

### What was tried
- A separate model, in five-minute steps, matched the built program on 12,298 random rosters: gaps,
  "due to clocks", rests, clashes, shifts, totals, local views and the exit code. They had leave, up
  to four drawings a person, and reports of up to nine days. Their clocks changed at and across
  midnight, by half an hour, and by a whole day. The 16 given cases match too.
- The example roster cut short at every character, and 6,000 randomly damaged rosters and clock
  tables, gave no panic.
- Malformed and misplaced `leave` lines, the years 0000 and 9999, odd `--rest` values, Unicode
  spaces, other encodings, a file given twice, a link, a pipe, and a report given as the roster.
- 200 assistants and 52 clients for ten years took 2 to 7 seconds, even with a dated strip for every
  day or a drawing for every week. Weekly drawings took 0.8 GB with a 12-year clock table. With a
  130-year table they took 2.5 GB, and 2.2 GB for a report of one week.

### For the owner to decide
Each of these follows the written rules, but could hurt a user. All were run, and the worst is first.

1. **A note at the end of a heading is read as part of it.** Only a whole line can be a comment, so
   `client A Acme in New_York  # head office in London` puts Acme on London's clock. Say Acme needs
   Mon-Fri 09:00 to 13:00, and Jo works 17:00 to 21:00 in Manila. `--from 2027-02-08 --problems`
   then finds nothing and exits with 0. Without the note, it finds 20 uncovered hours. Likewise,
   `assistant Maria  # also does Bright Legal` is printed whole in the view that's sent to Acme, and
   `assistant Maria leave 2027-03-15 to 2027-03-19` is a name, so she takes no leave. Should such
   headings be refused?
2. **Leave inside a long shift does nothing, with no warning.** Jo has `leave 2027-02-08 to
   2027-02-19`, and a Mon-Sun strip with work from 09:00 to 17:00 and `~` for all other hours. That
   shift never starts, so the week of February 8 shows 40h00 covered, and exits with 0. So does a
   Mon-Fri strip that goes round the clock, with leave from Tuesday to Friday. Should the report say
   when someone works through a whole date of leave?
3. **A clock table that's cut short between lines is believed.** If it ends after `zone New_York
   -05:00`, its `dates` line still calls it complete. The gaps from March 15 vanish, and the exit
   code is 0.
4. **The same leave takes different work after a clock change** (the first question in NOTES.md).
   Jo, in Manila, works Mon-Fri 12:00 to 17:00 `in London`, and 13:00 to 17:00 `in New_York`. `leave
   2027-03-08` takes only the London hours. `leave 2027-03-15` takes New York's too, since the two
   now touch, and that gap has 0h00 due to clocks. And if Jo works only 11:00 to 15:00 `in
   New_York`, leave from Monday to Friday takes Friday's strip in summer, but not in winter, when it
   starts on Saturday in Manila.
5. **A zone is only noticed in a name if the table has it by that name.** With `zone Europe/London`,
   `assistant Jo In London` and `assistant Jo (London)` are accepted, on the agency's clock.
6. **A drawing that plays no part can get leave refused** (the second question in NOTES.md). Jo
   works round the clock, has `leave 2025-06-02`, and has `hours from 2028-01-01 in London`. With a
   table from 2026, a report on March 2027 is refused, with no file or line.

Two rules that the owner has settled still mislead as the notes say. Without `drawn`, the week after
a change has 0h00 due to clocks, even under `hours from 2027-01-04`. And summer hours `from
2027-03-14` have a gap that was drawn in them put down to the clocks.

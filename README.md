# Shift strips

`strips` is a command for an *agency* that hires out *assistants* to work remotely for *clients* in
other time zones. When a client's clock changes and their assistant's doesn't, hours that used to
line up no longer do, and the client is left with nobody. `strips` finds those gaps.

You give it a *roster* and a table of clock changes, both as plain text. In the roster, the agency
draws each assistant's week as strips of letters under a ruler of hours, with a letter for each
client. The clients draw the hours that they need, in their own local time. `strips` places all of
these on one timeline. It prints the periods that nobody covers, the rests that are too short, and
any clashes, where an assistant is drawn as doing two things at once. Then it prints the shifts, the
totals, and each client's days on their own clock.

## Running it
In the example, an agency in Manila has two assistants and three clients, and the clocks in the
United States go forward on March 14. Run these commands from the top of this project:

    stet build -o tmp/strips
    tmp/strips example/agency.txt example/clients.txt --clocks example/clocks.txt \
      --from 2027-03-14 --to 2027-03-17

[example/report.txt](example/report.txt) has all that this prints. Here is some of it:

    Uncovered periods
      client       agency's time                  client's time                  length  due to clocks
      Acme Dental  Mon 2027-03-15 21:00 to 22:00  Mon 2027-03-15 09:00 to 10:00  1h00    1h00

    Rests under 11h00
      assistant  agency's time                      length
      Jun        Tue 2027-03-16 22:00 to Wed 03:00  5h00

    Acme Dental (A), on the clock in New_York
                             0   2   4   6   8   10  12  14  16  18  20  22  24
      Mon 2027-03-15 -04:00  ..................!!######++!!####++............  Maria 10:00-14:00, Jun 15:00-18:00

Acme Dental's morning now starts an hour before Maria does. "Due to clocks" says that this hour
would have been covered if no clock had changed.

The last part is Acme's *local view*. There, `#` is covered, `!` is uncovered, and `+` is staffed
but not needed. A blank is an hour that the clock skips, or one outside the report. A day with a
clock change has a row for each clock.

| Option | Meaning |
|-|-|
| `--clocks FILE` | Read the table of clock changes from this file. |
| `--from DATE`, `--to DATE` | Report on these dates at the agency, including both. Without `--to`, it's a week. |
| `--rest 10h30m` | Ask for this much rest between two shifts. It's 11 hours by default. |
| `--problems` | Print only the clock changes, uncovered periods, short rests and clashes. |
| `--client A` | Print only that client's local view, which names no other client. |

An option that takes a value is refused if it's given twice, even with the same value.

It exits with 0 if all is well, 1 for an uncovered period, a short rest or a clash, and 2 if the
input can't be used. So the example exits with 1.

## The roster
A roster can be one file or several, in any order. A line that starts with `#` is a comment.

    agency Manila
    drawn 2027-01-04

    client A Acme Dental in New_York
            8   10  12  14  16  18
    Mon-Fri ..################

    assistant Maria
               20  22  0   2   4   6
    Mon-Fri    ....AAAAAAAA~~AAAAAA
    2027-03-17

- **A ruler** has evenly spaced hours on a 24-hour clock, and each hour starts at its first digit.
  The spacing sets how long a column is: above, it's half an hour. Use spaces, not tabs.
- **A strip** is for a weekday, a run of weekdays, or a date, which replaces its weekday. Maria has
  March 17 off. If the ruler passes midnight, the strip goes on into the next day. A night can also
  be drawn off the end of one strip and onto the start of the next.
- **A client** marks what they need with `#` or their letter.
- **An assistant** draws a client's letter for work, `~` for a break, and a dot or a space for time
  off. The hours are the agency's, unless the line ends with a zone, as in `assistant Jo in London`.
  If their clock goes back, they carry on with what they were doing until it has caught up.
- **`drawn`** is the date whose clocks the strips were drawn for. "Due to clocks" is how much of a
  gap would be covered if no clock had changed from that date. Without this line, it's the report's
  first date.

### Names
- **A note needs a line of its own.** A client's or an assistant's name is refused if it has a word
  that starts with `#`, unless a digit comes next, or anything shaped like 2027-02-08. `Store #2`
  and `C# Shop` are names. Any other note on a heading is part of the name, and is printed with it,
  as in `assistant Maria (part time)`.
- **A zone goes at the end, as `in ZONE`.** Without that, an assistant's name is refused if it has
  the word `in`, whatever its case, or has a zone other than the agency's after its first word. The
  part after a zone's last `/` counts too, so `Jo (London)` is refused if the table has
  Europe/London. To keep such a name, end the line with a zone: `assistant Kim In Ho in Manila`.
  A place that isn't in the table is only a name, so `Jo (Paris)` is on the agency's clock.
- **An assistant has one heading.** The second of two is refused if their names differ only in
  case, spaces, punctuation or invisible characters, as `D'Souza` and `D’Souza` do. Accents count,
  so Niño and Nino are two people.

### Several drawings
Under a client or an assistant, `hours [from DATE] [to DATE] [in ZONE]` starts a drawing with its
own ruler and strips. A person's first drawing may leave the line out.

    assistant Maria
    hours to 2027-03-12
            20  22  0   2   4
    Mon-Fri ....AAAAAAAA
    hours from 2027-03-15
            20  22  0   2   4
    Mon-Fri ..AAAAAAAA

    assistant Jun
    hours in London
            8   10  12  14
    Mon-Wed ..BBBBBBBB
    hours in New_York
            8   10  12  14
    Thu-Fri ..AAAAAAAA

- **`from` and `to`** are inclusive, and pick whole strips. Maria's strip for March 12 runs on into
  March 13. A dated strip has to be in its drawing's dates, and replaces its weekday only there.
- **`in`** puts an assistant's drawing on another clock. A client's are all on their own.
- **Drawings add up.** A client needs a minute if any of theirs does. For an assistant, time off
  gives way to any mark, and the same mark counts once.
- **Old hours need a `to`.** Two of an assistant's drawings are refused if neither has a `to`, they
  start on different dates, and both have the same client's letter in some strip. No `from` counts
  as the earliest date. Their clocks and the report's dates don't matter. Give the earlier one a
  `to`, or a far one, as in `hours to 2099-12-31`, if it's meant to go on.
- **New hours never end the old ones.** A new drawing with a `to` still adds to the old hours, and
  so does one for other clients. A client's drawings always add up.
- **A clash** is a minute at which an assistant's drawings have different marks. It counts as
  worked, but covers nobody. If the report's dates have any, a `Clashes` table follows the rests.
- **A `from` that's later than `drawn`** stands in for it, for that drawing, since summer hours are
  drawn for summer clocks.
- **Summer hours need a `from` that starts, at the agency, after the clock has changed.** New York's
  changes at 15:00 on 2027-03-14 in Manila, so write `from 2027-03-15`. With `from 2027-03-14`, the
  hours count as drawn for winter, even under `in New_York`, and "due to clocks" will mislead you.

### Leave
`leave DATE [to DATE]` may be anywhere under an assistant's heading, as often as you like.

    assistant Maria
    leave 2027-02-08 to 2027-02-19
    leave 2027-04-09
            20  22  0   2   4
    Mon-Fri ....AAAAAAAA

- **The dates** are inclusive, and on the assistant's own clock: their heading's zone, or else the
  agency's. They may overlap, and may lie outside the clock table.
- **They work no shift that starts on those dates,** in any drawing, even from a dated strip. The
  report is as if those shifts and their breaks hadn't been drawn, so they make nothing "due to
  clocks".
- **A shift goes or stays whole.** Maria works all of the night that ends on April 9, and none of
  the one that starts then. Hours that go round the clock for days are one shift, which starts only
  once.

## The clock table

    dates 2027-01-01 to 2027-12-31
    zone Manila +08:00
    zone New_York -05:00
    2027-03-14 02:00 -04:00
    2027-11-07 02:00 -05:00

Each zone has its offset from UTC at the first date, and then its changes. A change is the time on
the old clock as it changes, and the new offset. `dates` says when the table is complete. It has to
cover the report, with about two days to spare on each side.

## Limits
Each of these can mislead you, and none gets a warning.

- Nothing checks that your clock table is true. One that's cut short between lines is believed, so
  the changes that it has lost open no gaps.
- Commenting out a heading gives its `hours` drawings to the person above.
- A client whose drawings have run out needs nothing. A client's bar at the very margin starts with
  `#`, so it's a comment, and asks for nothing either.
- "Due to clocks" judges a dated strip by `drawn`, or by its drawing's later `from`, and not by its
  own date. So a late start that was meant for one summer day may be put down to the clocks.
- Two bars that touch after a clock change are one shift, so leave takes both or neither.

## What's proved and what's tested
In short, the main calculation is proved, while the printing and nearly all of the reading are only
tested. Once the files have been read, it's proved that the program finds exactly the uncovered
minutes, short rests and clashes, and that a full report's exit code says whether its dates have
any. It's also proved that each worked minute is counted once, that a shift is never split, that a
break or another client's time is never coverage, and that leave takes away whole shifts.

The proofs hold for all drawings and clocks, but don't rule out a panic, or running out of memory.

### What's proved
One rule about reading is proved. No roster is accepted in which two of an assistant's drawings have
no `to`, start on different dates and share a client's letter, and the check for that objects to no
other pair. Which line it points at is only tested. The other proofs start once the files and
options have been read, and stop before the report is printed.

A report *examines* its own dates and a day on each side, or `--rest` before them if that's longer.
These rules are proved for the minutes that it examines.

**Leave**
- Leave takes away the whole of each shift that starts on its dates, on the assistant's own clock,
  and changes no other work or break. So a shift that began earlier is still worked, and so is one
  that has always gone round the clock.
- "Due to clocks" leaves out those same shifts, and no others. What's drawn in an hour that a clock
  skips goes with the shift that it touches, or else by the date on which it's skipped.
- Clients, and assistants with no leave, are left just as they were.

To date a shift that starts before the clock table does, each clock is taken to be as it is at the
table's start. The rules below are about the hours that remain after leave.

**Coverage**
- A minute is found uncovered exactly when the client's clock shows a time that one of their
  drawings needs, and no assistant is working for them. An assistant doesn't count if any of their
  drawings has a break or another client at that minute.
- A client's totals count exactly the minutes that are needed, covered, uncovered, and staffed but
  not needed. Covered and uncovered add up to needed.
- An uncovered minute is "due to clocks" exactly when some drawing would cover that local time, with
  no clash, if every clock had stayed as it was on that drawing's date. That date is `drawn` (by
  default, the report's first date), or a later `from`, as it starts at the agency. A drawing whose
  `from` is past the end of the table makes nothing due to clocks.
- A local view's column is `!` exactly when one of its minutes is uncovered. It's `#` when some are
  needed and all of those are covered, and `+` when some are staffed and none is needed.

**Shifts, rests and clashes**
- An assistant works exactly the real minutes at which one of their drawings has a client's letter.
  If its clock goes back, the drawing waits until the clock has caught up. Each minute is counted
  once, even in a clash or a repeated hour, and a skipped hour isn't counted.
- An assistant is on duty from when a drawing's clock first reaches a bar's start until it first
  reaches its end, and is off when all of their drawings are between bars.
- A shift has no time off in it, and is never split: not at midnight, nor by a clock that goes back.
- The short rests that are found are exactly those under `--rest` whose next shift starts in the
  report's dates.
- The clashes that are found hold every minute of the report's dates at which an assistant's
  drawings have different marks, once each, and no other minute of those dates. Each clash has
  exactly the marks that are drawn there, and lasts as long as they do.
- The order of a person's drawings never changes what they need, who they're working for, or whether
  they're on duty or in a clash. Someone with one drawing never has a clash.

**Dates and the exit code**
- The whole roster is checked, for the dates and the rest that the options give. A report starts at
  the first minute that the agency's clock reaches its first date, and ends where the next day's
  report would start.
- Dates are accepted exactly when the table gives everyone's clock for every minute that's examined
  and for the start of the `drawn` date, unless the agency's clock skips all of the report's dates.
  Leave may still get the report refused, but only if its assistant has a drawing on another clock.
- If the report is written, the exit code is 1 when its dates have an uncovered minute, a short
  rest or a clash, and otherwise 0. With `--client`, only that client's uncovered minutes count.

### What's only tested
- **Reading** the rulers, strips, `hours` and `leave` lines, clock table and options is only tested.
  That includes which time a mark stands for, whose clock it's on, at which minute a clock changes,
  and which input is refused. There are examples, and a test that checks every minute of a week
  under made-up rulers. Others check that a client's bar isn't skipped as a comment, that a zone of
  the table isn't taken for part of an assistant's name, and that no option takes two values.
  Made-up names check the rules for notes, dates and second spellings.
- **Just when leave gets a report refused** is only tested. That's when the assistant has a drawing
  on another clock, leave as early as the table's start, and one unbroken shift from there into the
  report or the `--rest` before it.
- **Printing** is only tested. That includes that each gap, short rest, clash and shift that's found
  gets its row, the names, times and lengths in that row, which clock changes are listed, which
  minutes a local view's column stands for, and that `--client` names no other client. A slow model
  writes out the whole report for made-up rosters and clocks, and the command has to match it to the
  character, with and without `--problems` and `--client`. The model works in quarter hours, on
  reports of up to three days, with up to three drawings for each person. Half of its rosters may
  have leave.

## Speed
Ten years for 200 assistants and 52 clients takes a few seconds, and about 400 MB, with or
without leave or a drawing for every season. Drawings whose dates overlap cost more: with 20 each
that start on different dates and have a far `to`, it's up to about 20 seconds.

## Changing the program
Start at `examine` in src/main.stet. It reads the files with `clock_table` and `roster_reader`,
chooses the `period`, takes away `leave`, works out the `findings`, and writes the `report`.

A module's tests are beside it. Tests that run the whole command are in src/runs/, in a file for
each subject, such as clashes.tests. The slow model is in src/model.tests and src/worlds.tests. Like
the spec functions, it has to stay independent of the code that it checks, however alike they look.

To check a change, run `stet prove --thorough` and then `stet test --thorough --scripts`.

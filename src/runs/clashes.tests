// Whole runs in which an assistant's drawings clash.
import server/scenarios { CommandResult }
import ./command { strips }

const two_clocks = """
  agency Manila
  drawn 2027-01-04

  client A Acme Dental in New_York
          8   10  12  14
  Mon-Fri ########
  client B Bright Legal in London
          8   10  12  14
  Mon-Fri ..########

  assistant Jun
  hours in London
          8   10  12  14
  Mon-Fri ..BBBBBBBB
  hours in New_York
          8   10  12  14
  Mon-Fri AAAAAAAA
  """

test "drawings on two clocks clash while only one has changed" with scenarios {
  expect strips(two_clocks, "--from 2027-03-26 --to 2027-03-29") == CommandResult {
    exit_code: 1,
    stdout: """
      Fri 2027-03-26 to Mon 2027-03-29 in Manila

      Clock changes
        zone      agency's time         old clock             change
        New_York  Sun 2027-03-14 15:00  Sun 2027-03-14 02:00  forward 1h00, to -04:00
        London    Sun 2027-03-28 09:00  Sun 2027-03-28 01:00  forward 1h00, to +01:00

      Uncovered periods
        client        agency's time                  client's time                  length  due to clocks
        Acme Dental   Fri 2027-03-26 20:00 to 21:00  Fri 2027-03-26 08:00 to 09:00  1h00    1h00
        Bright Legal  Fri 2027-03-26 20:00 to 21:00  Fri 2027-03-26 12:00 to 13:00  1h00    1h00

      Rests under 11h00: none

      Clashes
        assistant  agency's time                  between                    length
        Jun        Fri 2027-03-26 20:00 to 21:00  Acme Dental, Bright Legal  1h00

      Shifts
        assistant  agency's time                  worked  breaks
        Jun        Fri 2027-03-26 17:00 to 24:00  7h00    0h00
        Jun        Mon 2027-03-29 16:00 to 24:00  8h00    0h00

      Clients' totals
        client        needed  covered  uncovered  staffed but not needed
        Acme Dental   8h00    7h00     1h00       0h00
        Bright Legal  8h00    7h00     1h00       0h00

      Assistants' totals
        assistant  worked
        Jun        15h00

      Acme Dental (A), on the clock in New_York
                               0   2   4   6   8   10  12  14  16  18  20  22  24
        Thu 2027-03-25 -04:00                          ........................
        Fri 2027-03-26 -04:00  ................!!######........................  Jun 09:00-12:00
        Sat 2027-03-27 -04:00  ................................................
        Sun 2027-03-28 -04:00  ................................................
                               0   2   4   6   8   10  12  14  16  18  20  22  24
        Mon 2027-03-29 -04:00  ................########                          Jun 08:00-12:00

      Bright Legal (B), on the clock in London
                               0   2   4   6   8   10  12  14  16  18  20  22  24
        Thu 2027-03-25 +00:00                                  ................
        Fri 2027-03-26 +00:00  ..................######!!......................  Jun 09:00-12:00
        Sat 2027-03-27 +00:00  ................................................
        Sun 2027-03-28 +00:00  ..
        Sun 2027-03-28 +01:00      ............................................
                               0   2   4   6   8   10  12  14  16  18  20  22  24
        Mon 2027-03-29 +01:00  ..................########........                Jun 09:00-13:00

      Key: # covered   ! uncovered   + staffed but not needed   . not needed

      """,
  }
}

test "a client's view has a clash as a gap, and no table" with scenarios {
  expect strips(two_clocks, "--from 2027-03-26 --to 2027-03-29 --client B") == CommandResult {
    exit_code: 1,
    stdout: """
      Bright Legal (B), on the clock in London
                               0   2   4   6   8   10  12  14  16  18  20  22  24
        Thu 2027-03-25 +00:00                                  ................
        Fri 2027-03-26 +00:00  ..................######!!......................  Jun 09:00-12:00
        Sat 2027-03-27 +00:00  ................................................
        Sun 2027-03-28 +00:00  ..
        Sun 2027-03-28 +01:00      ............................................
                               0   2   4   6   8   10  12  14  16  18  20  22  24
        Mon 2027-03-29 +01:00  ..................########........                Jun 09:00-13:00

      Key: # covered   ! uncovered   + staffed but not needed   . not needed

      """,
  }
}

const many_clashes = """
  agency Manila

  client A Acme Dental in Manila
          22  0   2   4
  Mon-Fri ############
  client B Bright Legal in Manila
          0   2   4   6
  Sun     ####

  assistant Maria
  hours from 2019-06-03 to 2027-02-02
          22  0   2   4
  Mon-Fri AAAAAAAAAAAA
  hours from 2027-02-03 to 2040-01-01
          0   2   4   6   8   10  12  14  16  18  20  22
  Wed     ......AAAA..................~~..............AAAA

  assistant Bea
          22  0   2   4
  Tue     ..BBBB
  hours in London
          14  16  18
  Tue     ...~~~~~
  hours
          0   2   4
  Wed     .AA
  """

test "a clash has a row for each run of the same marks" with scenarios {
  expect strips(many_clashes, "--from 2027-02-03 --to 2027-02-03 --rest 7h") == CommandResult {
    exit_code: 1,
    stdout: """
      Wed 2027-02-03 to Wed 2027-02-03 in Manila

      Clock changes: none

      Uncovered periods: none

      Rests under 7h00: none

      Clashes
        assistant  agency's time                      between                           length
        Bea        Tue 2027-02-02 23:30 to Wed 00:30  Bright Legal, break               0h30    (in these dates)
        Bea        Wed 2027-02-03 00:30 to 01:00      Acme Dental, Bright Legal, break  0h30
        Bea        Wed 2027-02-03 01:00 to 01:30      Acme Dental, break                0h30

      Shifts
        assistant  agency's time                      worked  breaks
        Maria      Tue 2027-02-02 22:00 to Wed 05:00  5h00    0h00    (in these dates)
        Maria      Wed 2027-02-03 14:00 to 15:00      0h00    1h00
        Maria      Wed 2027-02-03 22:00 to 24:00      2h00    0h00
        Bea        Tue 2027-02-02 23:00 to Wed 02:00  1h30    0h30    (in these dates)

      Clients' totals
        client        needed  covered  uncovered  staffed but not needed
        Acme Dental   6h00    6h00     0h00       1h00
        Bright Legal  0h00    0h00     0h00       0h00

      Assistants' totals
        assistant  worked
        Maria      7h00
        Bea        1h30

      Acme Dental (A), on the clock in Manila
                               0   2   4   6   8   10  12  14  16  18  20  22  24
        Wed 2027-02-03 +08:00  ########++..................................####  Maria 00:00-05:00 22:00-24:00

      Bright Legal (B), on the clock in Manila
                               0   2   4   6   8   10  12  14  16  18  20  22  24
        Wed 2027-02-03 +08:00  ................................................

      Key: # covered   ! uncovered   + staffed but not needed   . not needed

      """,
  }
}

// Jo has a drawing for each of `drawings`, in which a column is an hour from midnight. Acme needs
// nothing, and Bright needs 09:00 to 10:00 on Mondays.
fn roster_with(drawings: [Str]) -> Text {
  clients = "client B Bright in Manila\n    9 10\nMon ##\nclient A Acme in Manila\n    9 10"
  hours = drawings.map(lines => "hours\n    0     6     12    18\n{lines}").join("\n")
  "agency Manila\n{clients}\nassistant Jo\n{hours}"
}

test "a clash is a problem even if every client is covered, but it isn't a client's"
    with scenarios {
  roster = roster_with(["Mon .........BBBB", "Mon ..........AA", "Mon ...........~~~"])
  expect strips(roster, "--from 2027-03-01 --to 2027-03-01 --problems") == CommandResult {
    exit_code: 1,
    stdout: """
      Mon 2027-03-01 to Mon 2027-03-01 in Manila

      Clock changes: none

      Uncovered periods: none

      Rests under 11h00: none

      Clashes
        assistant  agency's time                  between              length
        Jo         Mon 2027-03-01 10:00 to 11:00  Bright, Acme         1h00
        Jo         Mon 2027-03-01 11:00 to 12:00  Bright, Acme, break  1h00
        Jo         Mon 2027-03-01 12:00 to 13:00  Bright, break        1h00

      """,
  }

  bright = strips(roster, "--from 2027-03-01 --client B")
  expect bright.exit_code == 0 and bright.stdout.contains("  Jo 09:00-10:00\n")
  expect not bright.stdout.contains("Clashes") and not bright.stdout.contains("Acme")
}

test "a clash goes on across midnight and from one drawing to another" with scenarios {
  nights = "Mon .........B............AA\nTue AA"
  roster = roster_with([nights, "Mon .......................~", "Tue ~~"])
  clash = "Jo         Mon 2027-03-01 23:00 to Tue 02:00  Acme, break"
  expect strips(roster, "--from 2027-03-01").stdout.contains("{clash}  3h00\n\nShifts\n")
  expect strips(roster, "--from 2027-03-02 --to 2027-03-02").stdout
    .contains("{clash}  2h00    (in these dates)\n")
}

test "a clash just outside the report's dates has no table, and isn't a problem" with scenarios {
  late = ".......................{each("A", "~")}"
  roster = roster_with(["Mon {late}\nWed A", "Mon .......................B\nWed B"])
  result = strips(roster, "--from 2027-03-02 --to 2027-03-02")
  expect result.exit_code == 0 and not result.stdout.contains("Clashes")
}

// Whole runs of the command on rosters with `hours` lines. The owner gave these answers.
import server/scenarios { CommandResult }
import ./runs/command { refused, strips }

const seasons = """
  agency Manila
  drawn 2027-01-04

  client A Acme Dental in New_York
          8   10  12  14  16
  Mon-Fri ..############

  assistant Maria
  hours to 2027-03-12
          20  22  0   2   4
  Mon-Fri ....AAAAAAAAAAAA
  hours from 2027-03-15
          21 22 23 0  1  2
  Mon-Fri AAAAAAAAAAAAAAAAAA
  """

test "summer hours mend the gap that spring opens" with scenarios {
  expect strips(seasons, "--from 2027-03-12 --to 2027-03-16") == CommandResult {
    exit_code: 0,
    stdout: """
      Fri 2027-03-12 to Tue 2027-03-16 in Manila

      Clock changes
        zone      agency's time         old clock             change
        New_York  Sun 2027-03-14 15:00  Sun 2027-03-14 02:00  forward 1h00, to -04:00

      Uncovered periods: none

      Rests under 11h00: none

      Shifts
        assistant  agency's time                      worked  breaks
        Maria      Thu 2027-03-11 22:00 to Fri 04:00  4h00    0h00    (in these dates)
        Maria      Fri 2027-03-12 22:00 to Sat 04:00  6h00    0h00
        Maria      Mon 2027-03-15 21:00 to Tue 03:00  6h00    0h00
        Maria      Tue 2027-03-16 21:00 to Wed 03:00  3h00    0h00    (in these dates)

      Clients' totals
        client       needed  covered  uncovered  staffed but not needed
        Acme Dental  19h00   19h00    0h00       0h00

      Assistants' totals
        assistant  worked
        Maria      19h00

      Acme Dental (A), on the clock in New_York
                               0   2   4   6   8   10  12  14  16  18  20  22  24
        Thu 2027-03-11 -05:00                        ########..................  Maria 11:00-15:00
        Fri 2027-03-12 -05:00  ..................############..................  Maria 09:00-15:00
        Sat 2027-03-13 -05:00  ................................................
        Sun 2027-03-14 -05:00  ....
        Sun 2027-03-14 -04:00        ..........................................
                               0   2   4   6   8   10  12  14  16  18  20  22  24
        Mon 2027-03-15 -04:00  ..................############..................  Maria 09:00-15:00
        Tue 2027-03-16 -04:00  ..................######                          Maria 09:00-12:00

      Key: # covered   ! uncovered   + staffed but not needed   . not needed

      """,
  }
}

test "summer hours that go on into winter leave a gap that's due to clocks" with scenarios {
  expect strips(seasons, "--from 2027-11-05 --to 2027-11-09 --problems") == CommandResult {
    exit_code: 1,
    stdout: """
      Fri 2027-11-05 to Tue 2027-11-09 in Manila

      Clock changes
        zone      agency's time         old clock             change
        New_York  Sun 2027-03-14 15:00  Sun 2027-03-14 02:00  forward 1h00, to -04:00
        New_York  Sun 2027-11-07 14:00  Sun 2027-11-07 02:00  back 1h00, to -05:00

      Uncovered periods
        client       agency's time                  client's time                  length  due to clocks
        Acme Dental  Tue 2027-11-09 03:00 to 04:00  Mon 2027-11-08 14:00 to 15:00  1h00    1h00

      Rests under 11h00: none

      """,
  }
}

const two_clocks = """
  agency Manila
  drawn 2027-01-04

  client A Acme Dental in New_York
          8   10  12  14
  Mon-Fri ########
  client B Bright Legal in London
          8   10  12  14
  Mon-Fri ..########

  assistant Jun
  hours in London
          8   10  12  14
  Mon-Fri ..BBBBBBBB
  hours in New_York
          8   10  12  14
  Mon-Fri AAAAAAAA
  """

test "drawings on two clocks clash while only one has changed" with scenarios {
  expect strips(two_clocks, "--from 2027-03-26 --to 2027-03-29") == CommandResult {
    exit_code: 1,
    stdout: """
      Fri 2027-03-26 to Mon 2027-03-29 in Manila

      Clock changes
        zone      agency's time         old clock             change
        New_York  Sun 2027-03-14 15:00  Sun 2027-03-14 02:00  forward 1h00, to -04:00
        London    Sun 2027-03-28 09:00  Sun 2027-03-28 01:00  forward 1h00, to +01:00

      Uncovered periods
        client        agency's time                  client's time                  length  due to clocks
        Acme Dental   Fri 2027-03-26 20:00 to 21:00  Fri 2027-03-26 08:00 to 09:00  1h00    1h00
        Bright Legal  Fri 2027-03-26 20:00 to 21:00  Fri 2027-03-26 12:00 to 13:00  1h00    1h00

      Rests under 11h00: none

      Clashes
        assistant  agency's time                  between                    length
        Jun        Fri 2027-03-26 20:00 to 21:00  Acme Dental, Bright Legal  1h00

      Shifts
        assistant  agency's time                  worked  breaks
        Jun        Fri 2027-03-26 17:00 to 24:00  7h00    0h00
        Jun        Mon 2027-03-29 16:00 to 24:00  8h00    0h00

      Clients' totals
        client        needed  covered  uncovered  staffed but not needed
        Acme Dental   8h00    7h00     1h00       0h00
        Bright Legal  8h00    7h00     1h00       0h00

      Assistants' totals
        assistant  worked
        Jun        15h00

      Acme Dental (A), on the clock in New_York
                               0   2   4   6   8   10  12  14  16  18  20  22  24
        Thu 2027-03-25 -04:00                          ........................
        Fri 2027-03-26 -04:00  ................!!######........................  Jun 09:00-12:00
        Sat 2027-03-27 -04:00  ................................................
        Sun 2027-03-28 -04:00  ................................................
                               0   2   4   6   8   10  12  14  16  18  20  22  24
        Mon 2027-03-29 -04:00  ................########                          Jun 08:00-12:00

      Bright Legal (B), on the clock in London
                               0   2   4   6   8   10  12  14  16  18  20  22  24
        Thu 2027-03-25 +00:00                                  ................
        Fri 2027-03-26 +00:00  ..................######!!......................  Jun 09:00-12:00
        Sat 2027-03-27 +00:00  ................................................
        Sun 2027-03-28 +00:00  ..
        Sun 2027-03-28 +01:00      ............................................
                               0   2   4   6   8   10  12  14  16  18  20  22  24
        Mon 2027-03-29 +01:00  ..................########........                Jun 09:00-13:00

      Key: # covered   ! uncovered   + staffed but not needed   . not needed

      """,
  }
}

test "a client's view has a clash as a gap, and no table" with scenarios {
  expect strips(two_clocks, "--from 2027-03-26 --to 2027-03-29 --client B") == CommandResult {
    exit_code: 1,
    stdout: """
      Bright Legal (B), on the clock in London
                               0   2   4   6   8   10  12  14  16  18  20  22  24
        Thu 2027-03-25 +00:00                                  ................
        Fri 2027-03-26 +00:00  ..................######!!......................  Jun 09:00-12:00
        Sat 2027-03-27 +00:00  ................................................
        Sun 2027-03-28 +00:00  ..
        Sun 2027-03-28 +01:00      ............................................
                               0   2   4   6   8   10  12  14  16  18  20  22  24
        Mon 2027-03-29 +01:00  ..................########........                Jun 09:00-13:00

      Key: # covered   ! uncovered   + staffed but not needed   . not needed

      """,
  }
}

const many_clashes = """
  agency Manila

  client A Acme Dental in Manila
          22  0   2   4
  Mon-Fri ############
  client B Bright Legal in Manila
          0   2   4   6
  Sun     ####

  assistant Maria
  hours from 2019-06-03 to 2027-02-02
          22  0   2   4
  Mon-Fri AAAAAAAAAAAA
  hours from 2027-02-03 to 2040-01-01
          0   2   4   6   8   10  12  14  16  18  20  22
  Wed     ......AAAA..................~~..............AAAA

  assistant Bea
          22  0   2   4
  Tue     ..BBBB
  hours in London
          14  16  18
  Tue     ...~~~~~
  hours
          0   2   4
  Wed     .AA
  """

test "a clash has a row for each run of the same marks" with scenarios {
  expect strips(many_clashes, "--from 2027-02-03 --to 2027-02-03 --rest 7h") == CommandResult {
    exit_code: 1,
    stdout: """
      Wed 2027-02-03 to Wed 2027-02-03 in Manila

      Clock changes: none

      Uncovered periods: none

      Rests under 7h00: none

      Clashes
        assistant  agency's time                      between                           length
        Bea        Tue 2027-02-02 23:30 to Wed 00:30  Bright Legal, break               0h30    (in these dates)
        Bea        Wed 2027-02-03 00:30 to 01:00      Acme Dental, Bright Legal, break  0h30
        Bea        Wed 2027-02-03 01:00 to 01:30      Acme Dental, break                0h30

      Shifts
        assistant  agency's time                      worked  breaks
        Maria      Tue 2027-02-02 22:00 to Wed 05:00  5h00    0h00    (in these dates)
        Maria      Wed 2027-02-03 14:00 to 15:00      0h00    1h00
        Maria      Wed 2027-02-03 22:00 to 24:00      2h00    0h00
        Bea        Tue 2027-02-02 23:00 to Wed 02:00  1h30    0h30    (in these dates)

      Clients' totals
        client        needed  covered  uncovered  staffed but not needed
        Acme Dental   6h00    6h00     0h00       1h00
        Bright Legal  0h00    0h00     0h00       0h00

      Assistants' totals
        assistant  worked
        Maria      7h00
        Bea        1h30

      Acme Dental (A), on the clock in Manila
                               0   2   4   6   8   10  12  14  16  18  20  22  24
        Wed 2027-02-03 +08:00  ########++..................................####  Maria 00:00-05:00 22:00-24:00

      Bright Legal (B), on the clock in Manila
                               0   2   4   6   8   10  12  14  16  18  20  22  24
        Wed 2027-02-03 +08:00  ................................................

      Key: # covered   ! uncovered   + staffed but not needed   . not needed

      """,
  }
}

const days_off = """
  agency Manila
  drawn 2027-01-04

  client A Acme Dental in Manila
             8   10  12  14  16
  Mon-Fri    ..######
  2027-06-02
  hours from 2027-06-02 to 2027-06-03
             10  12  14  16
  Mon-Fri    ..######

  assistant Bea
  hours to 2099-12-31
             8   10  12  14  16
  Mon-Fri    ..AAAAAA
  2027-06-03
  hours from 2027-06-03 in London
             4   6   8
  Mon-Fri    AAAAAA
  2027-06-04
  """

test "a dated strip replaces its weekday in its own drawing only" with scenarios {
  expect strips(days_off, "--from 2027-06-01 --to 2027-06-04 --problems") == CommandResult {
    exit_code: 1,
    stdout: """
      Tue 2027-06-01 to Fri 2027-06-04 in Manila

      Clock changes
        zone    agency's time         old clock             change
        London  Sun 2027-03-28 09:00  Sun 2027-03-28 01:00  forward 1h00, to +01:00

      Uncovered periods
        client       agency's time                  client's time                  length  due to clocks
        Acme Dental  Wed 2027-06-02 12:00 to 14:00  Wed 2027-06-02 12:00 to 14:00  2h00    0h00
        Acme Dental  Thu 2027-06-03 09:00 to 11:00  Thu 2027-06-03 09:00 to 11:00  2h00    0h00

      Rests under 11h00: none

      """,
  }
}

test "the same drawings are refused if the first has no `to`" with scenarios {
  unended = days_off.replace("hours to 2099-12-31\n", "")
  expect strips(unended, "--from 2027-06-01 --to 2027-06-04 --problems") == refused(
    "roster:16: the earlier drawing under line 12 also has A, and never ends: give that one a `to`, which can be a far one such as 2099-12-31 if it's meant to go on"
  )
}

const late_strip = """
  agency Manila
  client A Acme Dental in New_York
             8   10  12
  Mon-Fri    ..####
  assistant Maria
  hours from 2027-03-15 to 2027-11-05
             20  22  0
  Mon-Fri    ..AAAA
  2027-11-08 ....AAAA
  """

test "a dated strip outside its drawing's dates is refused" with scenarios {
  expect strips(late_strip, "--from 2027-03-15")
    == refused("roster:9: 2027-11-08 is outside this drawing's dates")
}

const client_elsewhere = """
  agency Manila
  client A Acme Dental in New_York
          8   10  12
  Mon-Fri ..####
  hours from 2027-03-15 in London
          8   10  12
  Mon-Fri ..####
  """

test "a client's drawing can't name a zone" with scenarios {
  expect strips(client_elsewhere, "--from 2027-03-15")
    == refused("roster:5: a client's hours are on their own clock, so leave out `in`")
}

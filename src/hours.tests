// Whole runs of the command on rosters with `hours` lines. The owner gave these answers.
import server/scenarios { CommandResult }
import ./runs/command { refused, strips }

const seasons = """
  agency Manila
  drawn 2027-01-04

  client A Acme Dental in New_York
          8   10  12  14  16
  Mon-Fri ..############

  assistant Maria
  hours to 2027-03-12
          20  22  0   2   4
  Mon-Fri ....AAAAAAAAAAAA
  hours from 2027-03-15
          21 22 23 0  1  2
  Mon-Fri AAAAAAAAAAAAAAAAAA
  """

test "summer hours mend the gap that spring opens" with scenarios {
  expect strips(seasons, "--from 2027-03-12 --to 2027-03-16") == CommandResult {
    exit_code: 0,
    stdout: """
      Fri 2027-03-12 to Tue 2027-03-16 in Manila

      Clock changes
        zone      agency's time         old clock             change
        New_York  Sun 2027-03-14 15:00  Sun 2027-03-14 02:00  forward 1h00, to -04:00

      Uncovered periods: none

      Rests under 11h00: none

      Shifts
        assistant  agency's time                      worked  breaks
        Maria      Thu 2027-03-11 22:00 to Fri 04:00  4h00    0h00    (in these dates)
        Maria      Fri 2027-03-12 22:00 to Sat 04:00  6h00    0h00
        Maria      Mon 2027-03-15 21:00 to Tue 03:00  6h00    0h00
        Maria      Tue 2027-03-16 21:00 to Wed 03:00  3h00    0h00    (in these dates)

      Clients' totals
        client       needed  covered  uncovered  staffed but not needed
        Acme Dental  19h00   19h00    0h00       0h00

      Assistants' totals
        assistant  worked
        Maria      19h00

      Acme Dental (A), on the clock in New_York
                               0   2   4   6   8   10  12  14  16  18  20  22  24
        Thu 2027-03-11 -05:00                        ########..................  Maria 11:00-15:00
        Fri 2027-03-12 -05:00  ..................############..................  Maria 09:00-15:00
        Sat 2027-03-13 -05:00  ................................................
        Sun 2027-03-14 -05:00  ....
        Sun 2027-03-14 -04:00        ..........................................
                               0   2   4   6   8   10  12  14  16  18  20  22  24
        Mon 2027-03-15 -04:00  ..................############..................  Maria 09:00-15:00
        Tue 2027-03-16 -04:00  ..................######                          Maria 09:00-12:00

      Key: # covered   ! uncovered   + staffed but not needed   . not needed

      """,
  }
}

test "summer hours that go on into winter leave a gap that's due to clocks" with scenarios {
  expect strips(seasons, "--from 2027-11-05 --to 2027-11-09 --problems") == CommandResult {
    exit_code: 1,
    stdout: """
      Fri 2027-11-05 to Tue 2027-11-09 in Manila

      Clock changes
        zone      agency's time         old clock             change
        New_York  Sun 2027-03-14 15:00  Sun 2027-03-14 02:00  forward 1h00, to -04:00
        New_York  Sun 2027-11-07 14:00  Sun 2027-11-07 02:00  back 1h00, to -05:00

      Uncovered periods
        client       agency's time                  client's time                  length  due to clocks
        Acme Dental  Tue 2027-11-09 03:00 to 04:00  Mon 2027-11-08 14:00 to 15:00  1h00    1h00

      Rests under 11h00: none

      """,
  }
}

const days_off = """
  agency Manila
  drawn 2027-01-04

  client A Acme Dental in Manila
             8   10  12  14  16
  Mon-Fri    ..######
  2027-06-02
  hours from 2027-06-02 to 2027-06-03
             10  12  14  16
  Mon-Fri    ..######

  assistant Bea
  hours to 2099-12-31
             8   10  12  14  16
  Mon-Fri    ..AAAAAA
  2027-06-03
  hours from 2027-06-03 in London
             4   6   8
  Mon-Fri    AAAAAA
  2027-06-04
  """

test "a dated strip replaces its weekday in its own drawing only" with scenarios {
  expect strips(days_off, "--from 2027-06-01 --to 2027-06-04 --problems") == CommandResult {
    exit_code: 1,
    stdout: """
      Tue 2027-06-01 to Fri 2027-06-04 in Manila

      Clock changes
        zone    agency's time         old clock             change
        London  Sun 2027-03-28 09:00  Sun 2027-03-28 01:00  forward 1h00, to +01:00

      Uncovered periods
        client       agency's time                  client's time                  length  due to clocks
        Acme Dental  Wed 2027-06-02 12:00 to 14:00  Wed 2027-06-02 12:00 to 14:00  2h00    0h00
        Acme Dental  Thu 2027-06-03 09:00 to 11:00  Thu 2027-06-03 09:00 to 11:00  2h00    0h00

      Rests under 11h00: none

      """,
  }
}

test "the same drawings are refused if the first has no `to`" with scenarios {
  unended = days_off.replace("hours to 2099-12-31\n", "")
  expect strips(unended, "--from 2027-06-01 --to 2027-06-04 --problems") == refused(
    "roster:16: the earlier drawing under line 12 also has A, and never ends: give that one a `to`, which can be a far one such as 2099-12-31 if it's meant to go on"
  )
}

const late_strip = """
  agency Manila
  client A Acme Dental in New_York
             8   10  12
  Mon-Fri    ..####
  assistant Maria
  hours from 2027-03-15 to 2027-11-05
             20  22  0
  Mon-Fri    ..AAAA
  2027-11-08 ....AAAA
  """

test "a dated strip outside its drawing's dates is refused" with scenarios {
  expect strips(late_strip, "--from 2027-03-15")
    == refused("roster:9: 2027-11-08 is outside this drawing's dates")
}

const client_elsewhere = """
  agency Manila
  client A Acme Dental in New_York
          8   10  12
  Mon-Fri ..####
  hours from 2027-03-15 in London
          8   10  12
  Mon-Fri ..####
  """

test "a client's drawing can't name a zone" with scenarios {
  expect strips(client_elsewhere, "--from 2027-03-15")
    == refused("roster:5: a client's hours are on their own clock, so leave out `in`")
}

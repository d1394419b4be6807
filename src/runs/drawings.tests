// Whole runs on how a person's drawings add up, and which drawings are refused.
import server/scenarios { CommandResult }
import ./command { refused, strips }
import ./rosters { acme, nights }

const days_off = """
  agency Manila
  drawn 2027-01-04

  client A Acme Dental in Manila
             8   10  12  14  16
  Mon-Fri    ..######
  2027-06-02
  hours from 2027-06-02 to 2027-06-03
             10  12  14  16
  Mon-Fri    ..######

  assistant Bea
  hours to 2099-12-31
             8   10  12  14  16
  Mon-Fri    ..AAAAAA
  2027-06-03
  hours from 2027-06-03 in London
             4   6   8
  Mon-Fri    AAAAAA
  2027-06-04
  """

test "a dated strip replaces its weekday in its own drawing only" with scenarios {
  expect strips(days_off, "--from 2027-06-01 --to 2027-06-04 --problems") == CommandResult {
    exit_code: 1,
    stdout: """
      Tue 2027-06-01 to Fri 2027-06-04 in Manila

      Clock changes
        zone    agency's time         old clock             change
        London  Sun 2027-03-28 09:00  Sun 2027-03-28 01:00  forward 1h00, to +01:00

      Uncovered periods
        client       agency's time                  client's time                  length  due to clocks
        Acme Dental  Wed 2027-06-02 12:00 to 14:00  Wed 2027-06-02 12:00 to 14:00  2h00    0h00
        Acme Dental  Thu 2027-06-03 09:00 to 11:00  Thu 2027-06-03 09:00 to 11:00  2h00    0h00

      Rests under 11h00: none

      """,
  }
}

test "the same drawings are refused if the first has no `to`" with scenarios {
  unended = days_off.replace("hours to 2099-12-31\n", "")
  expect strips(unended, "--from 2027-06-01 --to 2027-06-04 --problems") == refused(
    "roster:16: the earlier drawing under line 12 also has A, and never ends: give that one a `to`, which can be a far one such as 2099-12-31 if it's meant to go on"
  )
}

test "old hours that were never ended don't go on covering the client" with scenarios {
  jo = """
    assistant Jo
    {nights}
    hours from 2027-02-01
            20  22  0   2   4
    Mon     ....AAAAAAAA
    """
  expect strips("{acme}\n{jo}", "--from 2027-02-08 --problems") == refused(
    "roster:8: the earlier drawing under line 5 also has A, and never ends: give that one a `to`, which can be a far one such as 2099-12-31 if it's meant to go on"
  )
}

const late_strip = """
  agency Manila
  client A Acme Dental in New_York
             8   10  12
  Mon-Fri    ..####
  assistant Maria
  hours from 2027-03-15 to 2027-11-05
             20  22  0
  Mon-Fri    ..AAAA
  2027-11-08 ....AAAA
  """

test "a dated strip outside its drawing's dates is refused" with scenarios {
  expect strips(late_strip, "--from 2027-03-15")
    == refused("roster:9: 2027-11-08 is outside this drawing's dates")
}

const client_elsewhere = """
  agency Manila
  client A Acme Dental in New_York
          8   10  12
  Mon-Fri ..####
  hours from 2027-03-15 in London
          8   10  12
  Mon-Fri ..####
  """

test "a client's drawing can't name a zone" with scenarios {
  expect strips(client_elsewhere, "--from 2027-03-15")
    == refused("roster:5: a client's hours are on their own clock, so leave out `in`")
}

test "a strip with no ruler is named before a mistake in a later drawing" with scenarios {
  roster = "{acme}\nassistant Jo\nMon-Fri ..AAAAAAAA\nhours in Paris"
  expect strips(roster, "--from 2027-02-08") == refused("roster:6: expected a ruler of hours")
}

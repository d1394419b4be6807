// Whole runs on which clock changes are listed, and which gaps are "due to clocks".
import server/scenarios { CommandResult }
import ../samples { clocks_text }
import ./command { strips }
import ./rosters { night_shift }

test "gaps appear when the client's clock changes" with scenarios {
  result = strips(night_shift, "--from 2027-03-08 --to 2027-03-21")
  expect result.exit_code == 1
  expect result.stdout.contains("""
    Clock changes
      zone      agency's time         old clock             change
      New_York  Sun 2027-03-14 15:00  Sun 2027-03-14 02:00  forward 1h00, to -04:00

    Uncovered periods
      client  agency's time                  client's time                  length  due to clocks
      Acme    Mon 2027-03-15 21:00 to 22:00  Mon 2027-03-15 09:00 to 10:00  1h00    1h00
      Acme    Tue 2027-03-16 21:00 to 22:00  Tue 2027-03-16 09:00 to 10:00  1h00    1h00
    """)
}

const seasons = """
  agency Manila
  drawn 2027-01-04

  client A Acme Dental in New_York
          8   10  12  14  16
  Mon-Fri ..############

  assistant Maria
  hours to 2027-03-12
          20  22  0   2   4
  Mon-Fri ....AAAAAAAAAAAA
  hours from 2027-03-15
          21 22 23 0  1  2
  Mon-Fri AAAAAAAAAAAAAAAAAA
  """

test "summer hours mend the gap that spring opens" with scenarios {
  expect strips(seasons, "--from 2027-03-12 --to 2027-03-16") == CommandResult {
    exit_code: 0,
    stdout: """
      Fri 2027-03-12 to Tue 2027-03-16 in Manila

      Clock changes
        zone      agency's time         old clock             change
        New_York  Sun 2027-03-14 15:00  Sun 2027-03-14 02:00  forward 1h00, to -04:00

      Uncovered periods: none

      Rests under 11h00: none

      Shifts
        assistant  agency's time                      worked  breaks
        Maria      Thu 2027-03-11 22:00 to Fri 04:00  4h00    0h00    (in these dates)
        Maria      Fri 2027-03-12 22:00 to Sat 04:00  6h00    0h00
        Maria      Mon 2027-03-15 21:00 to Tue 03:00  6h00    0h00
        Maria      Tue 2027-03-16 21:00 to Wed 03:00  3h00    0h00    (in these dates)

      Clients' totals
        client       needed  covered  uncovered  staffed but not needed
        Acme Dental  19h00   19h00    0h00       0h00

      Assistants' totals
        assistant  worked
        Maria      19h00

      Acme Dental (A), on the clock in New_York
                               0   2   4   6   8   10  12  14  16  18  20  22  24
        Thu 2027-03-11 -05:00                        ########..................  Maria 11:00-15:00
        Fri 2027-03-12 -05:00  ..................############..................  Maria 09:00-15:00
        Sat 2027-03-13 -05:00  ................................................
        Sun 2027-03-14 -05:00  ....
        Sun 2027-03-14 -04:00        ..........................................
                               0   2   4   6   8   10  12  14  16  18  20  22  24
        Mon 2027-03-15 -04:00  ..................############..................  Maria 09:00-15:00
        Tue 2027-03-16 -04:00  ..................######                          Maria 09:00-12:00

      Key: # covered   ! uncovered   + staffed but not needed   . not needed

      """,
  }
}

test "summer hours that go on into winter leave a gap that's due to clocks" with scenarios {
  expect strips(seasons, "--from 2027-11-05 --to 2027-11-09 --problems") == CommandResult {
    exit_code: 1,
    stdout: """
      Fri 2027-11-05 to Tue 2027-11-09 in Manila

      Clock changes
        zone      agency's time         old clock             change
        New_York  Sun 2027-03-14 15:00  Sun 2027-03-14 02:00  forward 1h00, to -04:00
        New_York  Sun 2027-11-07 14:00  Sun 2027-11-07 02:00  back 1h00, to -05:00

      Uncovered periods
        client       agency's time                  client's time                  length  due to clocks
        Acme Dental  Tue 2027-11-09 03:00 to 04:00  Mon 2027-11-08 14:00 to 15:00  1h00    1h00

      Rests under 11h00: none

      """,
  }
}

// Returns the zone of each clock change that's listed for the week of Monday, June 7.
fn changes_in_june(roster: Str, clocks: Str) -> List<Text> {
  changes = strips(roster, "--from 2027-06-07", clocks).stdout.split_text("\n\n").list()[1]
  changes.lines().filter(line => line.contains(", to ")).map(line => line.words().list()[0])
}

test "clock changes are listed as far as the date that the roster was drawn" with scenarios {
  // New York changes on March 14 and November 7, and London on March 28 and October 31. Nobody is
  // in the table's other zones.
  (drawn, zones) = each(
    ("2027-03-14", "New_York London"),
    ("2027-03-15", "London"),
    ("2027-03-29", ""),
    ("2027-10-31", ""),
    ("2027-11-01", "London"),
    ("2027-11-08", "London New_York"),
  )

  roster = "drawn {drawn}\n{night_shift}\nassistant Jo in London\n    9 10"
  expect changes_in_june(roster, clocks_text).join(" ") == zones
}

test "the list of clock changes starts and ends at the right minute" with scenarios {
  (drawn, change, is_listed) = each(
    ("", "06-06 23:59", false),
    ("", "06-07 00:00", true),
    ("", "06-13 23:59", true),
    ("", "06-14 00:00", false),
    ("drawn 2027-06-01", "05-31 23:59", false),
    ("drawn 2027-06-01", "06-01 00:00", true),
    ("drawn 2027-06-20", "06-20 00:00", true),
    ("drawn 2027-06-20", "06-20 00:01", false),
  )

  roster = "agency Manila\n{drawn}\nclient A Acme in Perth\n    9 10"
  clocks = "{clocks_text}\nzone Perth +08:00\n2027-{change} +09:00"
  expect changes_in_june(roster, clocks).has("Perth") == is_listed
}

// Whole runs on which of a client's minutes are uncovered.
import server/scenarios { CommandResult }
import ./command { strips }
import ./rosters { night_shift }

test "a week that's covered has no problems" with scenarios {
  result = strips(night_shift, "--from 2027-03-08")
  expect result.exit_code == 0
  expect result.stdout.contains("\nUncovered periods: none\n")
  expect result.stdout.starts_with("Mon 2027-03-08 to Sun 2027-03-14 in Manila\n")
}

test "an assistant who has gone home doesn't cover an hour that repeats" with scenarios {
  acme = "agency Manila\nclient A Acme in New_York\n    22  0   2\nSat #######"
  roster = "{acme}\nassistant Jo in New_York\n    22  0   2\nSat AAAAAAA"
  result = strips(roster, "--from 2027-11-07 --to 2027-11-07 --problems")
  expect result.exit_code == 1
  expect result.stdout.ends_with(
    "Sun 2027-11-07 01:00 (-05:00) to 01:30 (-05:00)  0h30    0h30\n\nRests under 11h00: none\n"
  )
}

test "a break in an hour that repeats lasts until the clock has caught up" with scenarios {
  roster = """
    agency Manila

    client A Acme in New_York
        22  0   2   4
    Sat ############

    assistant Jo in New_York
        22  0   2   4
    Sat AAAAAAA

    assistant Al in New_York
        22  0   2   4
    Sat .......~AAAA
    """
  expect strips(roster, "--from 2027-11-07 --to 2027-11-07") == CommandResult {
    exit_code: 1,
    stdout: """
      Sun 2027-11-07 to Sun 2027-11-07 in Manila

      Clock changes
        zone      agency's time         old clock             change
        New_York  Sun 2027-11-07 14:00  Sun 2027-11-07 02:00  back 1h00, to -05:00

      Uncovered periods
        client  agency's time                  client's time                                    length  due to clocks
        Acme    Sun 2027-11-07 13:30 to 15:00  Sun 2027-11-07 01:30 (-04:00) to 02:00 (-05:00)  1h30    0h30

      Rests under 11h00: none

      Shifts
        assistant  agency's time                  worked  breaks
        Jo         Sun 2027-11-07 10:00 to 13:30  3h30    0h00
        Al         Sun 2027-11-07 13:30 to 17:00  2h00    1h30

      Clients' totals
        client  needed  covered  uncovered  staffed but not needed
        Acme    7h00    5h30     1h30       0h00

      Assistants' totals
        assistant  worked
        Jo         3h30
        Al         2h00

      Acme (A), on the clock in New_York
                               0   2   4   6   8   10  12  14  16  18  20  22  24
        Sat 2027-11-06 -04:00                          ....................####  Jo 22:00-24:00
        Sun 2027-11-07 -04:00  ###!                                              Jo 00:00-01:30
        Sun 2027-11-07 -05:00    !!####..............                            Al 02:00-04:00

      Key: # covered   ! uncovered   + staffed but not needed   . not needed

      """,
  }
}

test "a gap across the report's edge is shown whole, but its minutes are shared out"
    with scenarios {
  roster = "agency Manila\nclient A Acme in New_York\n    9   13\nSun #####"
  gap = "Sun 2027-03-07 22:00 to Mon 03:00  Sun 2027-03-07 09:00 to 14:00"
  expect strips(roster, "--from 2027-03-01").stdout
    .contains("{gap}  2h00    0h00           (in these dates)\n")
  expect strips(roster, "--from 2027-03-08").stdout
    .contains("{gap}  3h00    0h00           (in these dates)\n")
}

test "a gap just outside the report's dates isn't this report's problem" with scenarios {
  // The gaps end as Tuesday starts, and start as it ends.
  acme = "agency Manila\nclient A Acme in Manila\n    0  12\nMon ...###\nWed ###"
  option = each("", "--problems", "--client A")
  expect strips(acme, "--from 2027-03-02 --to 2027-03-02 {option}").exit_code == 0
  expect strips(acme, "--from 2027-03-01 --to 2027-03-02 {option}").exit_code == 1
  expect strips(acme, "--from 2027-03-02 --to 2027-03-03 {option}").exit_code == 1
}

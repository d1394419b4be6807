// Whole runs on shifts, their totals and the rests between them.
import server/scenarios
import ./command { strips }
import ./rosters { night_shift }

test "shifts and totals count each minute in one week only" with scenarios {
  roster = """
    agency Manila

    client A Acme in New_York
        9   13
    Sun ####

    assistant Maria
        0     6     12    18
    Sun .....................AAA
    Mon ~AA
    """
  expect strips(roster, "--from 2027-03-01").stdout.contains("""
    Shifts
      assistant  agency's time                      worked  breaks
      Maria      Sun 2027-02-28 21:00 to Mon 03:00  2h00    1h00    (in these dates)
      Maria      Sun 2027-03-07 21:00 to Mon 03:00  3h00    0h00    (in these dates)

    Clients' totals
      client  needed  covered  uncovered  staffed but not needed
      Acme    4h00    3h00     1h00       2h00

    Assistants' totals
      assistant  worked
      Maria      5h00

    Acme (A), on the clock in New_York

    """)
}

test "a short rest is a problem, even if every client is covered" with scenarios {
  expect strips(night_shift, "--from 2027-03-08 --rest 16h").exit_code == 0

  result = strips(night_shift, "--from 2027-03-08 --rest 16h30m")
  expect result.exit_code == 1
  expect result.stdout.contains("""
    Rests under 16h30
      assistant  agency's time                  length
      Maria      Tue 2027-03-09 06:00 to 22:00  16h00

    """)

  for bad in ["90s", "-1h", "9999999999999h"] {
    expect strips(night_shift, "--from 2027-03-08 --rest={bad}").exit_code == 2
  }
}

test "an assistant's short rest isn't a client's problem" with scenarios {
  expect strips(night_shift, "--from 2027-03-08 --rest 17h --problems").exit_code == 1
  expect strips(night_shift, "--from 2027-03-08 --rest 17h --client A")
    == strips(night_shift, "--from 2027-03-08 --client A")
  expect strips(night_shift, "--from 2027-03-08 --rest 17h --client A").exit_code == 0
}

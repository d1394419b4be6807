// Whole runs on which of a client's minutes are uncovered.
import server/scenarios
import ./command { strips }
import ./rosters { night_shift }

test "a week that's covered has no problems" with scenarios {
  result = strips(night_shift, "--from 2027-03-08")
  expect result.exit_code == 0
  expect result.stdout.contains("\nUncovered periods: none\n")
  expect result.stdout.starts_with("Mon 2027-03-08 to Sun 2027-03-14 in Manila\n")
}

test "an assistant who has gone home doesn't cover an hour that repeats" with scenarios {
  acme = "agency Manila\nclient A Acme in New_York\n    22  0   2\nSat #######"
  roster = "{acme}\nassistant Jo in New_York\n    22  0   2\nSat AAAAAAA"
  result = strips(roster, "--from 2027-11-07 --to 2027-11-07 --problems")
  expect result.exit_code == 1
  expect result.stdout.ends_with(
    "Sun 2027-11-07 01:00 (-05:00) to 01:30 (-05:00)  0h30    0h30\n\nRests under 11h00: none\n"
  )
}

test "a gap across the report's edge is shown whole, but its minutes are shared out"
    with scenarios {
  roster = "agency Manila\nclient A Acme in New_York\n    9   13\nSun #####"
  gap = "Sun 2027-03-07 22:00 to Mon 03:00  Sun 2027-03-07 09:00 to 14:00"
  expect strips(roster, "--from 2027-03-01").stdout
    .contains("{gap}  2h00    0h00           (in these dates)\n")
  expect strips(roster, "--from 2027-03-08").stdout
    .contains("{gap}  3h00    0h00           (in these dates)\n")
}

test "a gap just outside the report's dates isn't this report's problem" with scenarios {
  // The gaps end as Tuesday starts, and start as it ends.
  acme = "agency Manila\nclient A Acme in Manila\n    0  12\nMon ...###\nWed ###"
  option = each("", "--problems", "--client A")
  expect strips(acme, "--from 2027-03-02 --to 2027-03-02 {option}").exit_code == 0
  expect strips(acme, "--from 2027-03-01 --to 2027-03-02 {option}").exit_code == 1
  expect strips(acme, "--from 2027-03-02 --to 2027-03-03 {option}").exit_code == 1
}

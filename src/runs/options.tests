// Whole runs on what the options do, and which options, files and dates are refused.
import server/scenarios { CommandResult }
import ./command { refused, strips }
import ./rosters { acme, bright, night_shift, nights }

test "--problems stops after the rests" with scenarios {
  expect strips(night_shift, "--from 2027-03-01 --problems") == CommandResult {
    stdout: """
      Mon 2027-03-01 to Sun 2027-03-07 in Manila

      Clock changes: none

      Uncovered periods: none

      Rests under 11h00: none

      """,
  }

  expect strips(night_shift, "--from 2027-03-15 --problems").exit_code == 1
}

test "--problems takes no value, so it may be repeated" with scenarios {
  expect strips(night_shift, "--problems --from 2027-03-15 --problems")
    == strips(night_shift, "--from 2027-03-15 --problems")
}

test "--client shows nothing of any other client" with scenarios {
  roster = "{night_shift}\nclient B Bright in London\n    9   13\nMon ####"
  for_acme = strips(roster, "--from 2027-03-01 --client A")
  expect for_acme.exit_code == 0
  expect for_acme.stdout.starts_with("Acme (A), on the clock in New_York\n")
  expect not for_acme.stdout.contains("Bright")

  for_bright = strips(roster, "--from 2027-03-01 --client B")
  expect for_bright.exit_code == 1
  expect not for_bright.stdout.contains("Acme") and not for_bright.stdout.contains("Maria")

  expect strips(roster, "--from 2027-03-01 --client C") == refused("no client has the letter C")
  expect strips(roster, "--from 2027-03-01 --client A --problems").exit_code == 2
}

test "a second --client doesn't hide the first one's gaps" with scenarios {
  roster = "{acme}\n{bright}\nassistant Jo\n{nights}"
  expect strips(roster, "--from 2027-02-08 --client B --client A")
    == refused("--client was given twice (see --help)")
}

test "no option takes two values, even if they're the same" with scenarios {
  (option, value) = each(
    ("--clocks", "clocks"),
    ("--from", "2027-02-08"),
    ("--to", "2027-02-09"),
    ("--rest", "11h"),
    ("--client", "A"),
  )

  options =
    "--from 2027-02-08 --to 2027-02-09 --rest=11h --client A {option}{each(" ", "=")}{value}"
  expect strips(acme, options) == refused("{option} was given twice (see --help)")
}

test "input that can't be used is refused" with scenarios {
  expect strips(night_shift, "--from 2027-12-27") == refused(
    "the clock table (2027-01-01 to 2027-12-31) has to cover the report's dates, with days to spare"
  )
  expect strips(night_shift, "--from 2027-03-08 more") == refused("more: no such file or folder")
  expect strips(night_shift, "--from 2027-03-08 roster")
    == refused("roster:1: the roster already has a line for `agency`")

  backward = strips(night_shift, "--from 2027-03-08 --to 2027-03-07")
  expect backward.exit_code == 2 and backward.stderr.contains("--to is before --from")
}

test "the clock table has to cover the report, even with no assistants" with scenarios {
  expect strips(acme, "--from 2027-12-27") == refused(
    "the clock table (2027-01-01 to 2027-12-31) has to cover the report's dates, with days to spare"
  )
}

test "a date that can't be placed is refused, with the reason" with scenarios {
  expect strips("drawn 2026-06-01\n{night_shift}", "--from 2027-03-08") == refused(
    "the clock table (2027-01-01 to 2027-12-31) has to cover the date that the roster was drawn, with a day to spare"
  )

  samoa = "agency Apia\nclient A Acme in Apia\n    9 10"
  clocks = "dates 2011-01-01 to 2012-12-31\nzone Apia -10:00\n2011-12-30 00:00 +14:00"
  expect strips(samoa, "--from 2011-12-30 --to 2011-12-30", clocks)
    == refused("the clock in Apia skips 2011-12-30")
}

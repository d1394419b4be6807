// These tests run the real main on a simulated machine.
import server/scenarios { CommandResult }
import ./model { Hours, Model }
import ./runs/command { refused, run_with_files, strips }
import ./runs/rosters { night_shift }
import ./worlds { far_end, march, random_world }

test "--problems stops after the rests" with scenarios {
  expect strips(night_shift, "--from 2027-03-01 --problems") == CommandResult {
    stdout: """
      Mon 2027-03-01 to Sun 2027-03-07 in Manila

      Clock changes: none

      Uncovered periods: none

      Rests under 11h00: none

      """,
  }

  expect strips(night_shift, "--from 2027-03-15 --problems").exit_code == 1
}

test "--problems takes no value, so it may be repeated" with scenarios {
  expect strips(night_shift, "--problems --from 2027-03-15 --problems")
    == strips(night_shift, "--from 2027-03-15 --problems")
}

test "--client shows nothing of any other client" with scenarios {
  roster = "{night_shift}\nclient B Bright in London\n    9   13\nMon ####"
  acme = strips(roster, "--from 2027-03-01 --client A")
  expect acme.exit_code == 0
  expect acme.stdout.starts_with("Acme (A), on the clock in New_York\n")
  expect not acme.stdout.contains("Bright")

  bright = strips(roster, "--from 2027-03-01 --client B")
  expect bright.exit_code == 1
  expect not bright.stdout.contains("Acme") and not bright.stdout.contains("Maria")

  expect strips(roster, "--from 2027-03-01 --client C") == refused("no client has the letter C")
  expect strips(roster, "--from 2027-03-01 --client A --problems").exit_code == 2
}

fn printed(stdout: Text, has_problems: Bool) -> CommandResult {
  CommandResult { exit_code: if has_problems { 1 } else { 0 }, stdout }
}

test "each option prints what the model does, and exits as it should" (seed: u64, rest: Hours)
    with scenarios {
  set_time_limit(120s)
  world = random_world(seed)
  slow = Model(world, rest * 60)
  (roster, clocks) = (world.roster_text(), world.table_text())
  options = "--from {march(world.first)} --to {march(world.last)} --rest {rest}h"
  expect strips(roster, options, clocks) == printed(slow.everything(), slow.has_problems())
  expect strips(roster, "{options} --problems", clocks)
    == printed(slow.problems(), slow.has_problems())
  expect strips(roster, "{options} --client A", clocks)
    == printed(slow.for_client(0), slow.has_gaps(0))
  expect strips(roster, "{options} --client B", clocks)
    == printed(slow.for_client(1), slow.has_gaps(1))

  if roster.contains(far_end) {
    unended = strips(roster.replace(far_end, ""), options, clocks)
    expect unended.exit_code == 2 and unended.stdout == ""
    expect unended.stderr.contains("never ends")
  }
}

test "input that can't be used is refused" with scenarios {
  expect strips(night_shift, "--from 2027-12-27") == refused(
    "the clock table (2027-01-01 to 2027-12-31) has to cover the report's dates, with days to spare"
  )
  expect strips(night_shift, "--from 2027-03-08 more") == refused("more: no such file or folder")
  expect strips(night_shift, "--from 2027-03-08 roster")
    == refused("roster:1: the roster already has a line for `agency`")

  backward = strips(night_shift, "--from 2027-03-08 --to 2027-03-07")
  expect backward.exit_code == 2 and backward.stderr.contains("--to is before --from")
}

test "a date that can't be placed is refused, with the reason" with scenarios {
  expect strips("drawn 2026-06-01\n{night_shift}", "--from 2027-03-08") == refused(
    "the clock table (2027-01-01 to 2027-12-31) has to cover the date that the roster was drawn, with a day to spare"
  )

  samoa = "agency Apia\nclient A Acme in Apia\n    9 10"
  clocks = "dates 2011-01-01 to 2012-12-31\nzone Apia -10:00\n2011-12-30 00:00 +14:00"
  expect strips(samoa, "--from 2011-12-30 --to 2011-12-30", clocks)
    == refused("the clock in Apia skips 2011-12-30")
}

const example_agency: [u8] = embed "../example/agency.txt"
const example_clients: [u8] = embed "../example/clients.txt"
const example_clocks: [u8] = embed "../example/clocks.txt"
const example_report: [u8] = embed "../example/report.txt"

test "the example gives the report that's kept beside it" with scenarios {
  files = [("agency", example_agency), ("clients", example_clients), ("clocks", example_clocks)]
  expect run_with_files(files, "agency clients --clocks clocks --from 2027-03-14 --to 2027-03-17")
    == CommandResult { exit_code: 1, stdout: example_report.utf8_lossy() }
}

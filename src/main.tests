// These tests run the real main on a simulated machine.
import server/scenarios { CommandResult }
import ./model { Hours, Model }
import ./runs/command { refused, run_with_files, strips }
import ./samples { clocks_text }
import ./worlds { far_end, march, random_world }

// In winter, Maria's hours are exactly Acme's.
const night_shift = """
  agency Manila

  client A Acme in New_York
          9   13  17
  Mon-Tue ########

  assistant Maria
          22  2   6
  Mon-Tue AAAAAAAA
  """

test "a week that's covered has no problems" with scenarios {
  result = strips(night_shift, "--from 2027-03-08")
  expect result.exit_code == 0
  expect result.stdout.contains("\nUncovered periods: none\n")
  expect result.stdout.starts_with("Mon 2027-03-08 to Sun 2027-03-14 in Manila\n")
}

test "gaps appear when the client's clock changes" with scenarios {
  result = strips(night_shift, "--from 2027-03-08 --to 2027-03-21")
  expect result.exit_code == 1
  expect result.stdout.contains("""
    Clock changes
      zone      agency's time         old clock             change
      New_York  Sun 2027-03-14 15:00  Sun 2027-03-14 02:00  forward 1h00, to -04:00

    Uncovered periods
      client  agency's time                  client's time                  length  due to clocks
      Acme    Mon 2027-03-15 21:00 to 22:00  Mon 2027-03-15 09:00 to 10:00  1h00    1h00
      Acme    Tue 2027-03-16 21:00 to 22:00  Tue 2027-03-16 09:00 to 10:00  1h00    1h00
    """)
}

test "an assistant who has gone home doesn't cover an hour that repeats" with scenarios {
  acme = "agency Manila\nclient A Acme in New_York\n    22  0   2\nSat #######"
  roster = "{acme}\nassistant Jo in New_York\n    22  0   2\nSat AAAAAAA"
  result = strips(roster, "--from 2027-11-07 --to 2027-11-07 --problems")
  expect result.exit_code == 1
  expect result.stdout.ends_with(
    "Sun 2027-11-07 01:00 (-05:00) to 01:30 (-05:00)  0h30    0h30\n\nRests under 11h00: none\n"
  )
}

// Returns the zone of each clock change that's listed for the week of Monday, June 7.
fn changes_in_june(roster: Str, clocks: Str) -> List<Text> {
  changes = strips(roster, "--from 2027-06-07", clocks).stdout.split_text("\n\n").list()[1]
  changes.lines().filter(line => line.contains(", to ")).map(line => line.words().list()[0])
}

test "clock changes are listed as far as the date that the roster was drawn" with scenarios {
  // New York changes on March 14 and November 7, and London on March 28 and October 31. Nobody is
  // in the table's other zones.
  (drawn, zones) = each(
    ("2027-03-14", "New_York London"),
    ("2027-03-15", "London"),
    ("2027-03-29", ""),
    ("2027-10-31", ""),
    ("2027-11-01", "London"),
    ("2027-11-08", "London New_York"),
  )

  roster = "drawn {drawn}\n{night_shift}\nassistant Jo in London\n    9 10"
  expect changes_in_june(roster, clocks_text).join(" ") == zones
}

test "the list of clock changes starts and ends at the right minute" with scenarios {
  (drawn, change, is_listed) = each(
    ("", "06-06 23:59", false),
    ("", "06-07 00:00", true),
    ("", "06-13 23:59", true),
    ("", "06-14 00:00", false),
    ("drawn 2027-06-01", "05-31 23:59", false),
    ("drawn 2027-06-01", "06-01 00:00", true),
    ("drawn 2027-06-20", "06-20 00:00", true),
    ("drawn 2027-06-20", "06-20 00:01", false),
  )

  roster = "agency Manila\n{drawn}\nclient A Acme in Perth\n    9 10"
  clocks = "{clocks_text}\nzone Perth +08:00\n2027-{change} +09:00"
  expect changes_in_june(roster, clocks).has("Perth") == is_listed
}

test "a gap across the report's edge is shown whole, but its minutes are shared out"
    with scenarios {
  roster = "agency Manila\nclient A Acme in New_York\n    9   13\nSun #####"
  gap = "Sun 2027-03-07 22:00 to Mon 03:00  Sun 2027-03-07 09:00 to 14:00"
  expect strips(roster, "--from 2027-03-01").stdout
    .contains("{gap}  2h00    0h00           (in these dates)\n")
  expect strips(roster, "--from 2027-03-08").stdout
    .contains("{gap}  3h00    0h00           (in these dates)\n")
}

test "shifts and totals count each minute in one week only" with scenarios {
  roster = """
    agency Manila

    client A Acme in New_York
        9   13
    Sun ####

    assistant Maria
        0     6     12    18
    Sun .....................AAA
    Mon ~AA
    """
  expect strips(roster, "--from 2027-03-01").stdout.contains("""
    Shifts
      assistant  agency's time                      worked  breaks
      Maria      Sun 2027-02-28 21:00 to Mon 03:00  2h00    1h00    (in these dates)
      Maria      Sun 2027-03-07 21:00 to Mon 03:00  3h00    0h00    (in these dates)

    Clients' totals
      client  needed  covered  uncovered  staffed but not needed
      Acme    4h00    3h00     1h00       2h00

    Assistants' totals
      assistant  worked
      Maria      5h00

    Acme (A), on the clock in New_York

    """)
}

test "a short rest is a problem, even if every client is covered" with scenarios {
  expect strips(night_shift, "--from 2027-03-08 --rest 16h").exit_code == 0

  result = strips(night_shift, "--from 2027-03-08 --rest 16h30m")
  expect result.exit_code == 1
  expect result.stdout.contains("""
    Rests under 16h30
      assistant  agency's time                  length
      Maria      Tue 2027-03-09 06:00 to 22:00  16h00

    """)

  for bad in ["90s", "-1h", "9999999999999h"] {
    expect strips(night_shift, "--from 2027-03-08 --rest={bad}").exit_code == 2
  }
}

test "--problems stops after the rests" with scenarios {
  expect strips(night_shift, "--from 2027-03-01 --problems") == CommandResult {
    stdout: """
      Mon 2027-03-01 to Sun 2027-03-07 in Manila

      Clock changes: none

      Uncovered periods: none

      Rests under 11h00: none

      """,
  }

  expect strips(night_shift, "--from 2027-03-15 --problems").exit_code == 1
}

test "--problems takes no value, so it may be repeated" with scenarios {
  expect strips(night_shift, "--problems --from 2027-03-15 --problems")
    == strips(night_shift, "--from 2027-03-15 --problems")
}

test "--client shows nothing of any other client" with scenarios {
  roster = "{night_shift}\nclient B Bright in London\n    9   13\nMon ####"
  acme = strips(roster, "--from 2027-03-01 --client A")
  expect acme.exit_code == 0
  expect acme.stdout.starts_with("Acme (A), on the clock in New_York\n")
  expect not acme.stdout.contains("Bright")

  bright = strips(roster, "--from 2027-03-01 --client B")
  expect bright.exit_code == 1
  expect not bright.stdout.contains("Acme") and not bright.stdout.contains("Maria")

  expect strips(roster, "--from 2027-03-01 --client C") == refused("no client has the letter C")
  expect strips(roster, "--from 2027-03-01 --client A --problems").exit_code == 2
}

test "a gap just outside the report's dates isn't this report's problem" with scenarios {
  // The gaps end as Tuesday starts, and start as it ends.
  acme = "agency Manila\nclient A Acme in Manila\n    0  12\nMon ...###\nWed ###"
  option = each("", "--problems", "--client A")
  expect strips(acme, "--from 2027-03-02 --to 2027-03-02 {option}").exit_code == 0
  expect strips(acme, "--from 2027-03-01 --to 2027-03-02 {option}").exit_code == 1
  expect strips(acme, "--from 2027-03-02 --to 2027-03-03 {option}").exit_code == 1
}

test "an assistant's short rest isn't a client's problem" with scenarios {
  expect strips(night_shift, "--from 2027-03-08 --rest 17h --problems").exit_code == 1
  expect strips(night_shift, "--from 2027-03-08 --rest 17h --client A")
    == strips(night_shift, "--from 2027-03-08 --client A")
  expect strips(night_shift, "--from 2027-03-08 --rest 17h --client A").exit_code == 0
}

fn printed(stdout: Text, has_problems: Bool) -> CommandResult {
  CommandResult { exit_code: if has_problems { 1 } else { 0 }, stdout }
}

test "each option prints what the model does, and exits as it should" (seed: u64, rest: Hours)
    with scenarios {
  set_time_limit(120s)
  world = random_world(seed)
  slow = Model(world, rest * 60)
  (roster, clocks) = (world.roster_text(), world.table_text())
  options = "--from {march(world.first)} --to {march(world.last)} --rest {rest}h"
  expect strips(roster, options, clocks) == printed(slow.everything(), slow.has_problems())
  expect strips(roster, "{options} --problems", clocks)
    == printed(slow.problems(), slow.has_problems())
  expect strips(roster, "{options} --client A", clocks)
    == printed(slow.for_client(0), slow.has_gaps(0))
  expect strips(roster, "{options} --client B", clocks)
    == printed(slow.for_client(1), slow.has_gaps(1))

  if roster.contains(far_end) {
    unended = strips(roster.replace(far_end, ""), options, clocks)
    expect unended.exit_code == 2 and unended.stdout == ""
    expect unended.stderr.contains("never ends")
  }
}

test "input that can't be used is refused" with scenarios {
  expect strips(night_shift, "--from 2027-12-27") == refused(
    "the clock table (2027-01-01 to 2027-12-31) has to cover the report's dates, with days to spare"
  )
  expect strips(night_shift, "--from 2027-03-08 more") == refused("more: no such file or folder")
  expect strips(night_shift, "--from 2027-03-08 roster")
    == refused("roster:1: the roster already has a line for `agency`")

  backward = strips(night_shift, "--from 2027-03-08 --to 2027-03-07")
  expect backward.exit_code == 2 and backward.stderr.contains("--to is before --from")
}

test "a date that can't be placed is refused, with the reason" with scenarios {
  expect strips("drawn 2026-06-01\n{night_shift}", "--from 2027-03-08") == refused(
    "the clock table (2027-01-01 to 2027-12-31) has to cover the date that the roster was drawn, with a day to spare"
  )

  samoa = "agency Apia\nclient A Acme in Apia\n    9 10"
  clocks = "dates 2011-01-01 to 2012-12-31\nzone Apia -10:00\n2011-12-30 00:00 +14:00"
  expect strips(samoa, "--from 2011-12-30 --to 2011-12-30", clocks)
    == refused("the clock in Apia skips 2011-12-30")
}

const example_agency: [u8] = embed "../example/agency.txt"
const example_clients: [u8] = embed "../example/clients.txt"
const example_clocks: [u8] = embed "../example/clocks.txt"
const example_report: [u8] = embed "../example/report.txt"

test "the example gives the report that's kept beside it" with scenarios {
  files = [("agency", example_agency), ("clients", example_clients), ("clocks", example_clocks)]
  expect run_with_files(files, "agency clients --clocks clocks --from 2027-03-14 --to 2027-03-17")
    == CommandResult { exit_code: 1, stdout: example_report.utf8_lossy() }
}

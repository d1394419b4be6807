// Whole runs that check every part of the report at once, against the slow model and the example.
import server/scenarios { CommandResult }
import ../model { Hours, Model }
import ../worlds { far_end, march, random_world }
import ./command { run_with_files, strips }

fn printed(stdout: Text, has_problems: Bool) -> CommandResult {
  CommandResult { exit_code: if has_problems { 1 } else { 0 }, stdout }
}

test "each option prints what the model does, and exits as it should" (seed: u64, rest: Hours)
    with scenarios {
  set_time_limit(120s)
  world = random_world(seed)
  slow = Model(world, rest * 60)
  (roster, clocks) = (world.roster_text(), world.table_text())
  options = "--from {march(world.first)} --to {march(world.last)} --rest {rest}h"
  expect strips(roster, options, clocks) == printed(slow.everything(), slow.has_problems())
  expect strips(roster, "{options} --problems", clocks)
    == printed(slow.problems(), slow.has_problems())
  expect strips(roster, "{options} --client A", clocks)
    == printed(slow.for_client(0), slow.has_gaps(0))
  expect strips(roster, "{options} --client B", clocks)
    == printed(slow.for_client(1), slow.has_gaps(1))

  if roster.contains(far_end) {
    unended = strips(roster.replace(far_end, ""), options, clocks)
    expect unended.exit_code == 2 and unended.stdout == ""
    expect unended.stderr.contains("never ends")
  }
}

const example_agency: [u8] = embed "../../example/agency.txt"
const example_clients: [u8] = embed "../../example/clients.txt"
const example_clocks: [u8] = embed "../../example/clocks.txt"
const example_report: [u8] = embed "../../example/report.txt"

test "the example gives the report that's kept beside it" with scenarios {
  files = [("agency", example_agency), ("clients", example_clients), ("clocks", example_clocks)]
  expect run_with_files(files, "agency clients --clocks clocks --from 2027-03-14 --to 2027-03-17")
    == CommandResult { exit_code: 1, stdout: example_report.utf8_lossy() }
}

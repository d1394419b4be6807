// Whole runs on shifts, their totals and the rests between them.
import server/scenarios { CommandResult }
import ../samples { clocks_text }
import ./command { run_with_files, strips }
import ./rosters { night_shift }

test "shifts and totals count each minute in one week only" with scenarios {
  roster = """
    agency Manila

    client A Acme in New_York
        9   13
    Sun ####

    assistant Maria
        0     6     12    18
    Sun .....................AAA
    Mon ~AA
    """
  expect strips(roster, "--from 2027-03-01").stdout.contains("""
    Shifts
      assistant  agency's time                      worked  breaks
      Maria      Sun 2027-02-28 21:00 to Mon 03:00  2h00    1h00    (in these dates)
      Maria      Sun 2027-03-07 21:00 to Mon 03:00  3h00    0h00    (in these dates)

    Clients' totals
      client  needed  covered  uncovered  staffed but not needed
      Acme    4h00    3h00     1h00       2h00

    Assistants' totals
      assistant  worked
      Maria      5h00

    Acme (A), on the clock in New_York

    """)
}

test "a bar that runs off Sunday is one shift, in files with CR LF and a form feed" with scenarios {
  staff = """
    # Sunday's bar runs on into Monday.
    assistant Maria
        0     6     12    18
    Sun .....................AAA
    Mon A~BB......AA

    """.replace("\n", "\r\n")
  clients = """
    client A Acme in Manila
        21    3     9
    Sun ######
    client B Bright in London
        18  20
    Sun ####
    \u{c}
    agency Manila

    """
  files: List<(Str, [u8])> = [
    ("staff", staff.bytes),
    ("clients", clients.bytes),
    ("clocks", clocks_text.bytes),
  ]
  result = run_with_files(files, "staff clients --clocks clocks --from 2027-02-08 --to 2027-02-08")
  expect result == CommandResult {
    exit_code: 1,
    stdout: """
      Mon 2027-02-08 to Mon 2027-02-08 in Manila

      Clock changes: none

      Uncovered periods
        client  agency's time                  client's time                  length  due to clocks
        Acme    Mon 2027-02-08 01:00 to 03:00  Mon 2027-02-08 01:00 to 03:00  2h00    0h00

      Rests under 11h00
        assistant  agency's time                  length
        Maria      Mon 2027-02-08 04:00 to 10:00  6h00

      Shifts
        assistant  agency's time                      worked  breaks
        Maria      Sun 2027-02-07 21:00 to Mon 04:00  3h00    1h00    (in these dates)
        Maria      Mon 2027-02-08 10:00 to 12:00      2h00    0h00

      Clients' totals
        client  needed  covered  uncovered  staffed but not needed
        Acme    3h00    1h00     2h00       2h00
        Bright  2h00    2h00     0h00       0h00

      Assistants' totals
        assistant  worked
        Maria      5h00

      Acme (A), on the clock in Manila
                               0   2   4   6   8   10  12  14  16  18  20  22  24
        Mon 2027-02-08 +08:00  ##!!!!..............++++........................  Maria 00:00-01:00 10:00-12:00

      Bright (B), on the clock in London
                               0   2   4   6   8   10  12  14  16  18  20  22  24
        Sun 2027-02-07 +00:00                                  ....####........  Maria 18:00-20:00
                               0   2   4   6   8   10  12  14  16  18  20  22  24
        Mon 2027-02-08 +00:00  ................................

      Key: # covered   ! uncovered   + staffed but not needed   . not needed

      """,
  }
}

test "a shift that never ends is followed for a day each way, and Jo+ may cover Jo's break"
    with scenarios {
  roster = """
    agency Manila
    client A Acme in Manila
            0     6     12    18
    Mon-Sun ########################
    assistant Jo
            0     6     12    18
    Mon-Sun AAAAAAAAAAAA~AAAAAAAAAAA
    assistant Jo+
            12  13
    Mon     AAAA
    """
  expect strips(roster, "--from 2027-02-08 --to 2027-02-08") == CommandResult {
    exit_code: 0,
    stdout: """
      Mon 2027-02-08 to Mon 2027-02-08 in Manila

      Clock changes: none

      Uncovered periods: none

      Rests under 11h00: none

      Shifts
        assistant  agency's time                                                     worked  breaks
        Jo         Sun 2027-02-07 00:00 or earlier to Tue 2027-02-09 24:00 or later  23h00   1h00    (in these dates)
        Jo+        Mon 2027-02-08 12:00 to 13:00                                     1h00    0h00

      Clients' totals
        client  needed  covered  uncovered  staffed but not needed
        Acme    24h00   24h00    0h00       0h00

      Assistants' totals
        assistant  worked
        Jo         23h00
        Jo+        1h00

      Acme (A), on the clock in Manila
                               0   2   4   6   8   10  12  14  16  18  20  22  24
        Mon 2027-02-08 +08:00  ################################################  Jo 00:00-12:00 13:00-24:00, Jo+ 12:00-13:00

      Key: # covered   ! uncovered   + staffed but not needed   . not needed

      """,
  }
}

test "a short rest is a problem, even if every client is covered" with scenarios {
  expect strips(night_shift, "--from 2027-03-08 --rest 16h").exit_code == 0

  result = strips(night_shift, "--from 2027-03-08 --rest 16h30m")
  expect result.exit_code == 1
  expect result.stdout.contains("""
    Rests under 16h30
      assistant  agency's time                  length
      Maria      Tue 2027-03-09 06:00 to 22:00  16h00

    """)

  for bad in ["90s", "-1h", "9999999999999h"] {
    expect strips(night_shift, "--from 2027-03-08 --rest={bad}").exit_code == 2
  }
}

test "a rest is too short only in the week that the clock skips an hour of it" with scenarios {
  roster = """
    agency Manila

    client A Acme in New_York
        0     6     12    18
    Sat ................####
    Sun .......####

    assistant Jo in New_York
        0     6     12    18
    Sat ................AAAA
    Sun .......AAAA
    """
  expect strips(roster, "--from 2027-03-07 --to 2027-03-14 --problems") == CommandResult {
    exit_code: 1,
    stdout: """
      Sun 2027-03-07 to Sun 2027-03-14 in Manila

      Clock changes
        zone      agency's time         old clock             change
        New_York  Sun 2027-03-14 15:00  Sun 2027-03-14 02:00  forward 1h00, to -04:00

      Uncovered periods: none

      Rests under 11h00
        assistant  agency's time                  length
        Jo         Sun 2027-03-14 09:00 to 19:00  10h00

      """,
  }
}

test "an assistant's short rest isn't a client's problem" with scenarios {
  expect strips(night_shift, "--from 2027-03-08 --rest 17h --problems").exit_code == 1
  expect strips(night_shift, "--from 2027-03-08 --rest 17h --client A")
    == strips(night_shift, "--from 2027-03-08 --client A")
  expect strips(night_shift, "--from 2027-03-08 --rest 17h --client A").exit_code == 0
}
